// Running totals over a recording, which summarize any stretch of it in constant time.
//
// A tick is a millisecond in which packets were sent. Ticks are numbered from 0, and a phase can
// only start at one, since the packets of one millisecond can't be told apart by time.
import ./recording { Recording }
import ./stalls { Stall }

// The delays are added up in whole steps. In floats, one huge delay would swamp all that follow.
data Totals {
  packets: Size = 0,
  lost: Size = 0,
  delays: Size = 0,
  delay_sum: Int = 0,
  delay_squares: i128 = 0,
}

pub type Summary {
  pub readonly packets: Size,
  pub readonly lost: Size,
  pub readonly lost_before: Size,  // in all of the recording before the stretch
  pub readonly delays: Size,       // how many of the delivered packets' delays count
  delay_sum: Int,
  delay_squares: i128,
  step_ms: F64,
}

pub fn Summary.delivered(self) -> Int { @packets - @lost }
pub fn Summary.loss_percent(self) -> F64 { 100.0 * F64(@lost) / F64(@packets) }

// The mean and the variance are in milliseconds, and are none if no delay counts.
pub fn Summary.mean_delay(self) -> F64? {
  if @delays == 0 { none } else { F64(@delay_sum) * @step_ms / F64(@delays) }
}

pub fn Summary.delay_variance(self) -> F64? {
  if @delays == 0 { return none }

  spread = @delay_squares * @delays - i128(@delay_sum) * @delay_sum
  F64(spread) * (@step_ms / F64(@delays)).powi(2)
}

data Tick { ms: Int, before: Totals }

// The last entry is the recording's end.
pub type Series { ticks: List<Tick>, step_ms: F64 }

// The finest step in which the sum of the delays is sure to fit an Int. In an hour of video, it's 1
// unless some packet seems to take weeks.
fn finest_step_us(call: Recording, left_out: [Stall]) -> Int {
  var slowest_us = 0
  for packet in call.packets {
    slowest_us = max(slowest_us, stalls.usual_delay_us(left_out, packet) else 0)
  }

  1 + Int(i128(slowest_us) * call.packets.size / Int.max_value())
}

// The packets that were sent during these stalls count, but their delays don't.
pub fn Series.new(call: Recording, left_out: [Stall]) -> Series {
  step_us = finest_step_us(call, left_out)
  var ticks = List<Tick>(), total = Totals {}
  for at, packet in call.packets {
    if at == 0 or packet.sent_ms > call.packets[at - 1].sent_ms {
      ticks.push(Tick { ms: packet.sent_ms, before: total })
    }

    total.packets += 1
    if stalls.usual_delay_us(left_out, packet) is some(delay_us) {
      steps = delay_us / step_us
      total.delays += 1
      total.delay_sum += steps
      total.delay_squares += i128(steps) * steps
    } else if packet.is_lost() {
      total.lost += 1
    }
  }

  ticks.push(Tick { ms: call.duration_ms(), before: total })
  Series { ticks, step_ms: F64(step_us) / 1000.0 }
}

pub fn Series.tick_count(self) -> Int { @ticks.size - 1 }
pub fn Series.ms_of(self, tick: Int) -> Int { @ticks[tick].ms }

// The first tick at this millisecond or after it.
pub fn Series.tick_at(self, ms: Int) -> Int { @ticks.partition_point(tick => tick.ms < ms) }

// Summarizes the ticks in `from..to`.
pub fn Series.summary(self, from: Int, to: Int) -> Summary {
  require from < to

  start = @ticks[from]
  end = @ticks[to]
  Summary {
    packets: end.before.packets - start.before.packets,
    lost: end.before.lost - start.before.lost,
    lost_before: start.before.lost,
    delays: end.before.delays - start.before.delays,
    delay_sum: end.before.delay_sum - start.before.delay_sum,
    delay_squares: end.before.delay_squares - start.before.delay_squares,
    step_ms: @step_ms,
  }
}
