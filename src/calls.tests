// Makes up calls over a network whose behavior is known.
import random
import ./records { Record }

// A time during which the network is steady.
pub data Conditions {
  ms: Int,
  delay_ms: F64 = 40.0,
  jitter_ms: F64 = 0.0,    // The standard deviation of normal noise.
  queue_ms: F64 = 0.0,     // The mean of an exponential wait, which is added to the delay.
  loss: F64 = 0.0,         // The chance that a packet is lost by itself.
  burst_start: F64 = 0.0,  // The chance, at each packet, that a burst of loss starts
  burst_end: F64 = 1.0,    // and that one ends.
}

pub fn call(
  script: [Conditions],
  seed: Int = 1,
  drift_ppm: F64 = 0.0,
  interval_ms: Int = 20,
) -> List<Record> {
  var rng = random.new(seed), rows = List<Record>(), now_ms = 0
  for conditions in script {
    end_ms = now_ms + conditions.ms
    var is_in_burst = false
    while now_ms < end_ms {
      is_in_burst = if is_in_burst {
        not rng.chance(conditions.burst_end)
      } else {
        rng.chance(conditions.burst_start)
      }

      wait_ms = -conditions.queue_ms * (1.0 - rng.float()).ln()
      delay_ms = conditions.delay_ms + conditions.jitter_ms * rng.normal() + wait_ms
      arrival_us = (F64(now_ms) + delay_ms) * 1000.0 + F64(now_ms) * drift_ppm / 1000.0
      is_lost = is_in_burst or rng.chance(conditions.loss)
      received_us = arrival_us.round().to_int() else panic("a test's times are small")
      rows.push(Record {
        sent_us: now_ms * 1000,
        received_us: if is_lost { none } else { received_us },
      })

      now_ms += interval_ms
    }
  }

  rows
}
