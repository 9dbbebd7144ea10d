// A recording on one clock, whose milliseconds count from when its first packet was sent.
import ./drift { Ppm }
import ./records { Record }
import ./units { Millis }

// If even the quickest packet seems to take longer, the clocks must disagree.
const max_believable_delay_us = 10_000_000

// Networks reorder packets by far less than this.
const max_believable_overtaking_us = 1_000_000

pub type Delay = Int where it >= 0

// A lost packet has no delay.
pub data Packet { sent_ms: Size, delay_us: Delay? }

pub fn Packet.is_lost(self) -> Bool { @delay_us is none }

// What the delays are counted from.
pub type Baseline =
  | clocks                     // the clocks are believed to have agreed at the first packet
  | given(Millis)              // the user knows the delay of the quickest packet
  | unknown(apparent_us: Int)  // the quickest packet's delay wasn't believable, so it counts as 0

pub type Recording {
  pub readonly packets: List<Packet>,
  pub readonly drift_ppm: Ppm,
  pub readonly baseline: Baseline,
}
  claim @packets.size > 0 and @packets[0].sent_ms == 0
  claim every later in 0..@packets.size {
    every earlier in 0..later { @packets[earlier].sent_ms <= @packets[later].sent_ms }
  }

// The one-way delay, apart from any fixed difference between the clocks.
fn steady_delay_us(row: Record, start_us: records.Micros, drift_ppm: Ppm) -> Int? {
  claim (result is none) == (row.received_us is none)

  received_us = try row.received_us
  gained_us = (row.sent_us - start_us).mul_div(drift_ppm.units, 1_000_000_000, :half_even)
    else panic("a clock gains less than the time that has passed")
  received_us - row.sent_us - gained_us
}

fn choose_baseline(quickest_us: Int?, base_delay: Millis?) -> Baseline {
  if base_delay is some(given) { return :given(given) }
  apparent_us = quickest_us else return :clocks
  if 0 <= apparent_us <= max_believable_delay_us { :clocks } else { :unknown(apparent_us) }
}

pub fn Recording.new(rows: [Record], drift_ppm: Ppm, base_delay: Millis?) -> Recording {
  proved require rows.size > 0 and records.is_in_order(rows)

  // Correcting the clocks doesn't add, drop, move or lose a packet.
  claim result.packets.size == rows.size
  claim every at, packet in result.packets {
    packet.sent_ms == (rows[at].sent_us - rows[0].sent_us) / 1000
      and packet.is_lost() == (rows[at].received_us is none)
  }

  start_us = rows[0].sent_us
  quickest_us = rows.filter_map(row => steady_delay_us(row, start_us, drift_ppm)).min()
  baseline = choose_baseline(quickest_us, base_delay)
  offset_us = match baseline {
    :clocks => 0
    :given(delay) => quickest_us.map(apparent_us => apparent_us - delay.units) else 0
    :unknown(apparent_us) => apparent_us
  }

  packets = rows.map(row => Packet {
    sent_ms: (row.sent_us - start_us) / 1000,
    delay_us: if steady_delay_us(row, start_us, drift_ppm) is some(us) {
      us - offset_us
    } else {
      none
    },
  })

  Recording { packets, drift_ppm, baseline }
}

// A recording ends with the millisecond in which its last packet was sent.
pub fn Recording.duration_ms(self) -> Int {
  claim result >= 1 and every packet in @packets { packet.sent_ms < result }
  claim result == @packets[@packets.size - 1].sent_ms + 1

  @packets[@packets.size - 1].sent_ms + 1
}

pub fn Recording.has_delivery(self) -> Bool {
  claim result == any packet in @packets { packet.delay_us is not none }

  @packets.any(packet => not packet.is_lost())
}

// How many packets were sent before this millisecond.
pub fn Recording.count_before(self, ms: Int) -> Size {
  claim result <= @packets.size
  claim every at, packet in @packets { (at < result) == (packet.sent_ms < ms) }

  @packets.partition_point(packet => packet.sent_ms < ms)
}

pub fn Recording.sent_during(self, start_ms: Int, end_ms: Int) -> [Packet] {
  require start_ms <= end_ms
  claim result == @packets.filter(packet => start_ms <= packet.sent_ms < end_ms)
  claim result.size == @count_before(end_ms) - @count_before(start_ms)

  from = @count_before(start_ms)
  to = @count_before(end_ms)
  @packets[from..to]
}

// A stretch of a recording, as a recording of its own. `start_ms` is where that lies in the whole
// one.
pub data Part { call: Recording, start_ms: Int }

// The part has just the packets that were sent in this time, with their delays and losses, and
// counts from the millisecond of the first.
pub spec fn is_part_of(part: Part, whole: Recording, from_ms: Int, to_ms: Int) -> Bool {
  own = whole.packets.filter(packet => from_ms <= packet.sent_ms < to_ms)
  part.call.packets.size == own.size
    and part.call.drift_ppm == whole.drift_ppm
    and every at, packet in part.call.packets {
      part.start_ms + packet.sent_ms == own[at].sent_ms and packet.delay_us == own[at].delay_us
    }
}

// The packets that were sent from `from_ms` up to, but not including, `to_ms`, if there are any.
// They keep their delays, since a part says less about the clocks than the whole recording does.
pub fn Recording.part(self, from_ms: Int, to_ms: Int) -> Part? {
  require from_ms <= to_ms
  claim (result is none) == every packet in @packets { not (from_ms <= packet.sent_ms < to_ms) }
  claim if result is some(part) { is_part_of(part, self, from_ms, to_ms) }
  claim if from_ms == 0 and to_ms >= @duration_ms() { result is some(part) and part.call == self }

  own = @sent_during(from_ms, to_ms)
  start_ms = (try own.first()).sent_ms
  packets = own.map(packet => Packet { ..packet, sent_ms: packet.sent_ms - start_ms })
  call = Recording { packets, drift_ppm: @drift_ppm, baseline: @baseline }
  Part { call, start_ms }
}

pub data Overtaking { sent_ms: Int, lead_us: Int }

// Finds the first packet that arrived unbelievably long before one that was sent earlier. That's
// how it looks when a clock is set back, or when a number such as -1 stands for a lost packet.
pub fn Recording.suspect_packet(self) -> Overtaking? {
  var latest_arrival_us = 0
  for packet in @packets {
    delay_us = packet.delay_us else continue
    arrival_us = packet.sent_ms * 1000 + delay_us
    lead_us = latest_arrival_us - arrival_us
    if lead_us > max_believable_overtaking_us {
      return Overtaking { sent_ms: packet.sent_ms, lead_us }
    }

    latest_arrival_us = max(latest_arrival_us, arrival_us)
  }

  none
}

// The part's own suspect packet. Failing that, one elsewhere in the whole recording matters if the
// delays are counted from the quickest packet, since that may be wrongly timed too.
pub fn Part.suspect_packet(self, whole: Recording) -> Overtaking? {
  if @call.suspect_packet() is some(own) { return own }
  if whole.baseline is :clocks { return none }
  other = try whole.suspect_packet()
  Overtaking { ..other, sent_ms: other.sent_ms - @start_ms }
}
