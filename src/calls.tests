// Makes up calls over a network whose behavior is known, and limits to fit them in.
import random
import ./outages { Pause, Rule }
import ./recording { Recording }
import ./records { Record }
import ./timeline { Limits, PhaseCount }

// A time during which the network behaves in one way.
pub data Conditions {
  ms: Int,
  delay_ms: F64 = 40.0,
  growth_ms: F64 = 0.0,     // How much the delay grows in each second, as a queue fills.
  jitter_ms: F64 = 0.0,     // The standard deviation of normal noise.
  queue_ms: F64 = 0.0,      // The mean of an exponential wait, which is added to the delay.
  loss: F64 = 0.0,          // The chance that a packet is lost by itself.
  burst_start: F64 = 0.0,   // The chance, at each packet, that a burst of loss starts
  burst_end: F64 = 1.0,     // and that one ends.
  is_silent: Bool = false,  // Whether nothing is sent at all.
}

pub fn call(
  script: [Conditions],
  seed: Int = 1,
  drift_ppm: F64 = 0.0,
  interval_ms: Int = 20,
) -> List<Record> {
  var rng = random.new(seed), rows = List<Record>(), now_ms = 0
  for conditions in script {
    start_ms = now_ms
    end_ms = now_ms + conditions.ms
    if conditions.is_silent { now_ms = end_ms }
    var is_in_burst = false
    while now_ms < end_ms {
      is_in_burst = if is_in_burst {
        not rng.chance(conditions.burst_end)
      } else {
        rng.chance(conditions.burst_start)
      }

      wait_ms = -conditions.queue_ms * (1.0 - rng.float()).ln()
      grown_ms = conditions.growth_ms * F64(now_ms - start_ms) / 1000.0
      delay_ms = conditions.delay_ms + grown_ms + conditions.jitter_ms * rng.normal() + wait_ms
      arrival_us = (F64(now_ms) + delay_ms) * 1000.0 + F64(now_ms) * drift_ppm / 1000.0
      is_lost = is_in_burst or rng.chance(conditions.loss)
      received_us = arrival_us.round().to_int() else panic("a test's times are small")
      rows.push(Record {
        sent_us: now_ms * 1000,
        received_us: if is_lost { none } else { received_us },
      })

      now_ms += interval_ms
    }
  }

  rows
}

pub fn recorded(script: [Conditions], seed: Int = 1, interval_ms: Int = 20) -> Recording {
  Recording.new(call(script, seed, interval_ms: interval_ms), 0, none)
}

// A call with a packet every 20 ms: a dot is delivered, an x is lost, and a space isn't sent.
pub fn pictured(picture: Str) -> Recording {
  var rows = List<Record>()
  for at, mark in picture.bytes {
    sent_us = at * 20_000
    if mark != ' ' {
      rows.push(Record { sent_us, received_us: if mark == 'x' { none } else { sent_us + 40_000 } })
    }
  }

  Recording.new(rows, 0, none)
}

// For generated calls. The gaps are small, so that packets often share a millisecond.
pub type Gap = Int where 0 <= it <= 4
pub data Step { gap_ms: Gap, delay_ms: u8, is_lost: Bool }
pub type Steps = List<Step> where it.size > 0

pub fn stepped(steps: Steps) -> Recording { Recording.new(rows_of(steps), 0, none) }

pub fn rows_of(steps: Steps) -> List<Record> {
  var rows = List<Record>(), sent_us = 0
  for step in steps {
    sent_us += step.gap_ms * 1000
    received_us = sent_us + Int(step.delay_ms) * 1000
    rows.push(Record { sent_us, received_us: if step.is_lost { none } else { received_us } })
  }

  rows
}

// A call from each packet's millisecond and delay, which is none if it's lost.
pub fn timed(packets: [(Int, Int?)]) -> Recording {
  rows = packets.map(((sent_ms, delay_ms)) => Record {
    sent_us: sent_ms * 1000,
    received_us: delay_ms.map(ms => (sent_ms + ms) * 1000),
  })

  Recording.new(rows, 0, none)
}

// A link with a delay of 40 ms that holds its packets for this long, and releases them at once.
pub fn freeze(ms: Int) -> Conditions {
  Conditions { ms, delay_ms: 40.0 + F64(ms), growth_ms: -1_000.0 }
}

// A long call that's full of small stalls, outages, bursts, pauses and changes of route, which
// often touch. Packets often share a millisecond, and some overtake others.
pub fn stalling(seed: Int) -> Recording {
  var rng = random.new(seed), rows = List<Record>(), now_us = 0, release_us = 0
  for _ in 0..1 + rng.below(14) {
    (route_us, loss) = (20_000 * rng.below(2), [0.0, 0.0, 0.2, 1.0][rng.below(4)])
    if rng.chance(0.6) { release_us = now_us + rng.below(150_000) }
    for _ in 0..1 + rng.below(40) {
      arrival_us = max(now_us, release_us) + route_us + rng.below(3_000)
      received_us = if rng.chance(0.03) { now_us + rng.below(200_000) } else { arrival_us }
      rows.push(Record {
        sent_us: now_us,
        received_us: if rng.chance(loss) { none } else { received_us },
      })

      now_us += [0, 400, 10_000, 15_000][rng.below(4)]
    }

    if rng.chance(0.2) { now_us += rng.below(400_000) }
  }

  Recording.new(rows, 0, none)
}

pub fn limits_of(max_phases: PhaseCount, outage_ms: Size, pause_ms: Pause = 2_000) -> Limits {
  Limits { max_phases, outage_rule: Rule { outage_ms, pause_ms } }
}
