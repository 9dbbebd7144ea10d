// Finds the times when the link held its packets, and then released them in a rush.
import ./outages { Rule, has_delivery, is_long_outage }
import ./recording { Delay, Packet, Recording }
import ./spans { Span }

pub type Threshold = Int where it >= 0

// A wait that stays up for longer is a queue or a change of route.
const max_holds = 3

// A stall is over once the wait is within a hold, divided by this, of where it was.
const recovery_divisor = 10

// The milliseconds from `start_ms` up to, but not including, `end_ms`. The hold is how far the wait
// rose at the start.
pub data Stall { start_ms: Int, end_ms: Int, hold_ms: Int, longest_wait_ms: Int }

// The stall starts with a delivered packet, overlaps no outage, and ends at one or the other.
pub spec fn is_placed(stall: Stall, call: Recording, rule: Rule) -> Bool {
  0 <= stall.start_ms < stall.end_ms <= call.duration_ms()
    and has_delivery(call.packets, stall.start_ms, stall.start_ms + 1)
    and (has_delivery(call.packets, stall.end_ms, stall.end_ms + 1)
      or any end_ms: Int { is_long_outage(call.packets, rule, stall.end_ms, end_ms) })
    and every start_ms: Int, end_ms: Int {
      if is_long_outage(call.packets, rule, start_ms, end_ms) {
        end_ms <= stall.start_ms or stall.end_ms <= start_ms
      }
    }
}

pub spec fn are_in_order(found: [Stall]) -> Bool {
  (every stall in found { stall.start_ms < stall.end_ms }) and every later in 0..found.size {
    every earlier in 0..later { found[earlier].end_ms <= found[later].start_ms }
  }
}

pub spec fn are_placed(found: [Stall], call: Recording, rule: Rule) -> Bool {
  are_in_order(found) and every stall in found { is_placed(stall, call, rule) }
}

// A delivered packet, and the time until it or any later one arrives.
data Wait { sent_ms: Int, ms: Int }

spec fn are_deliveries(waits: [Wait], call: Recording) -> Bool {
  (every wait in waits { has_delivery(call.packets, wait.sent_ms, wait.sent_ms + 1) })
    and every later in 0..waits.size {
      every earlier in 0..later { waits[earlier].sent_ms <= waits[later].sent_ms }
    }
}

// In the order of their milliseconds, and quickest first within one.
fn waits_of(call: Recording) -> List<Wait> {
  claim are_deliveries(result, call)

  var waits = call.packets.filter_map(packet => packet.delay_us.map(us => Wait {
    sent_ms: packet.sent_ms,
    ms: us / 1000,
  }))

  waits.sort_by(wait => (wait.sent_ms, wait.ms))
  for at in reverse 1..waits.size {
    next = waits[at]
    edit wait = waits[at - 1]
    wait.ms = min(wait.ms, next.sent_ms + next.ms - wait.sent_ms)
  }

  waits
}

// When the first packet in this range was sent whose wait is within the limit.
fn first_recovery(waits: [Wait], from_ms: Int, last_ms: Int, limit_ms: Int) -> Int? {
  claim if result is some(ms) { ms >= from_ms and waits.any(wait => wait.sent_ms == ms) }

  var earliest_ms = from_ms
  while earliest_ms <= last_ms {
    invariant earliest_ms >= from_ms

    wait = try waits.get(waits.partition_point(each => each.sent_ms < earliest_ms))
    if wait.sent_ms > last_ms { break }
    if wait.ms <= limit_ms { return wait.sent_ms }

    // A wait falls no faster than time passes. Skipping ahead keeps a long climb quick to search.
    earliest_ms = wait.sent_ms + wait.ms - limit_ms
  }

  none
}

// The stall, if it is one, that starts with the rise at this packet.
fn stall_from(waits: [Wait], at: Int, hold_ms: Int, found_outages: [Span]) -> Stall? {
  require 0 < at < waits.size and hold_ms > 0
  claim if result is some(stall) { stall.start_ms == waits[at].sent_ms }
  claim every call: Recording, rule: Rule {
    if result is some(stall)
        and are_deliveries(waits, call)
        and outages.are_apart(found_outages, call.duration_ms())
        and outages.isolates_outages(found_outages, call.packets, rule) {
      is_placed(stall, call, rule)
    }
  }

  start_ms = waits[at].sent_ms
  limit_ms = waits[at - 1].ms + hold_ms / recovery_divisor
  var end_ms =
    try first_recovery(waits, start_ms + hold_ms, start_ms + max_holds * hold_ms, limit_ms)
  next = found_outages.partition_point(outage => outage.start_ms <= start_ms)
  if found_outages.get(next) is some(outage) { end_ms = min(end_ms, outage.start_ms) }

  held = waits[at..waits.partition_point(wait => wait.sent_ms < end_ms)]
  longest = held.max_by(wait => wait.ms) else panic("the packet that rose is in its stall")
  Stall { start_ms, end_ms, hold_ms, longest_wait_ms: longest.ms }
}

// The stalls whose holds are over the threshold, in order.
pub fn find(call: Recording, rule: Rule, threshold_ms: Threshold) -> List<Stall> {
  claim are_placed(result, call, rule)

  waits = waits_of(call)
  found_outages = outages.find(call, rule)
  var found = List<Stall>(), over_ms = 0
  for at in 1..waits.size {
    invariant every stall in found { stall.end_ms <= over_ms }

    hold_ms = waits[at].ms - waits[at - 1].ms
    if hold_ms <= threshold_ms or waits[at].sent_ms < over_ms { continue }
    stall = stall_from(waits, at, hold_ms, found_outages) else continue
    found.push(stall)
    over_ms = stall.end_ms
  }

  found
}

// The stall, if any, that this millisecond is in.
pub fn during(found: [Stall], ms: Int) -> Stall? {
  claim if result is some(stall) { found.has(stall) and stall.start_ms <= ms < stall.end_ms }
  claim if are_in_order(found) {
    every stall in found {
      if stall.start_ms <= ms < stall.end_ms { result == stall }
    }
  }

  stall = try found.get(found.partition_point(each => each.end_ms <= ms))
  if stall.start_ms <= ms { stall } else { none }
}

// The packet's delay, if it says something about the path: it was delivered, and not during a
// stall.
pub fn usual_delay_us(found: [Stall], packet: Packet) -> Delay? {
  if during(found, packet.sent_ms) is none { packet.delay_us } else { none }
}
