// Finds the times when nothing got through.
import ./recording { Packet, Recording }
import ./spans { Span }

pub type Pause = Int where it >= 0

// Losses have to last longer than `outage_ms` to be an outage. Two lost packets in a row that are
// more than `pause_ms` apart have a pause between them, which doesn't count toward that.
pub data Rule { outage_ms: Size, pause_ms: Pause }

pub spec fn is_all_lost(packets: [Packet], start_ms: Int, end_ms: Int) -> Bool {
  every packet in packets {
    if start_ms <= packet.sent_ms < end_ms { packet.delay_us is none }
  }
}

pub spec fn has_packet_at(packets: [Packet], ms: Int) -> Bool {
  any packet in packets { packet.sent_ms == ms }
}

pub spec fn has_delivery(packets: [Packet], start_ms: Int, end_ms: Int) -> Bool {
  any packet in packets {
    start_ms <= packet.sent_ms < end_ms and packet.delay_us is not none
  }
}

// Whether this time is a run of losses, or a piece of one. It starts with a lost packet. It ends
// just after one, or with a silence up to the next delivered packet, if that silence is no longer
// than the losses before it.
spec fn is_run(packets: [Packet], start_ms: Int, end_ms: Int) -> Bool {
  is_all_lost(packets, start_ms, end_ms)
    and has_packet_at(packets, start_ms)
    and any last in packets {
      end_ms == last.sent_ms + 1
        or (has_delivery(packets, end_ms, end_ms + 1)
          and 0 < end_ms - last.sent_ms <= last.sent_ms - start_ms)
    }
}

spec fn has_no_pause(packets: [Packet], pause_ms: Int, start_ms: Int, end_ms: Int) -> Bool {
  every at in 1..packets.size {
    if start_ms <= packets[at - 1].sent_ms and packets[at].sent_ms < end_ms {
      packets[at].sent_ms - packets[at - 1].sent_ms <= pause_ms
    }
  }
}

spec fn is_long_part(packets: [Packet], rule: Rule, start_ms: Int, end_ms: Int) -> Bool {
  end_ms - start_ms > rule.outage_ms
    and is_run(packets, start_ms, end_ms)
    and has_no_pause(packets, rule.pause_ms, start_ms, end_ms)
}

spec fn holds_long_part(packets: [Packet], rule: Rule, start_ms: Int, end_ms: Int) -> Bool {
  any from_ms: Int, to_ms: Int {
    start_ms <= from_ms and to_ms <= end_ms and is_long_part(packets, rule, from_ms, to_ms)
  }
}

// Whether this time is an outage, or a piece of one: a run of losses with a part that has no pause,
// and is longer than the threshold.
pub spec fn is_long_outage(packets: [Packet], rule: Rule, start_ms: Int, end_ms: Int) -> Bool {
  is_run(packets, start_ms, end_ms) and holds_long_part(packets, rule, start_ms, end_ms)
}

pub spec fn holds_outage(spans: [Span], start_ms: Int, end_ms: Int) -> Bool {
  any span in spans {
    span.kind == :outage and span.start_ms <= start_ms and end_ms <= span.end_ms
  }
}

// Every long outage lies within one outage span, and every outage span is a long outage.
pub spec fn isolates_outages(spans: [Span], packets: [Packet], rule: Rule) -> Bool {
  (every start_ms: Int, end_ms: Int {
    if is_long_outage(packets, rule, start_ms, end_ms) { holds_outage(spans, start_ms, end_ms) }
  })
    and every span in spans {
      if span.kind == :outage { is_long_outage(packets, rule, span.start_ms, span.end_ms) }
    }
}

// Where some losses end, given when the next delivered packet was sent.
fn end_of_run(first_ms: Int, last_ms: Int, next_ms: Int) -> Int {
  if next_ms - last_ms <= last_ms - first_ms { next_ms } else { last_ms + 1 }
}

// The run of losses, if any, between the milliseconds of two delivered packets.
pub fn run_between(call: Recording, after_ms: Int, before_ms: Int) -> Span? {
  from = call.count_before(after_ms + 1)
  to = call.count_before(before_ms)
  if from >= to { return none }

  start_ms = call.packets[from].sent_ms
  end_ms = end_of_run(start_ms, call.packets[to - 1].sent_ms, before_ms)
  Span { start_ms, end_ms, kind: :ordinary }
}

// Whether the sender paused between this lost packet and the lost one before it.
fn follows_pause(call: Recording, rule: Rule, at: Int) -> Bool {
  call.packets[at].sent_ms - call.packets[at - 1].sent_ms > rule.pause_ms
}

pub fn has_pause(call: Recording, rule: Rule, run: Span) -> Bool {
  for at in call.count_before(run.start_ms) + 1..call.count_before(run.end_ms) {
    if follows_pause(call, rule, at) { return true }
  }

  false
}

// Whether the run has a part, between its pauses, that would be an outage by itself.
fn has_long_part(call: Recording, rule: Rule, run: Span, next_ms: Int) -> Bool {
  proved require 0 <= run.start_ms and run_between(call, run.start_ms - 1, next_ms) == run
  proved require is_all_lost(call.packets, run.start_ms, next_ms)
  proved require has_delivery(call.packets, next_ms, next_ms + 1) or next_ms == call.duration_ms()
  claim result == holds_long_part(call.packets, rule, run.start_ms, run.end_ms)

  to = call.count_before(run.end_ms)
  var first_ms = run.start_ms
  for at in call.count_before(run.start_ms) + 1..to {
    invariant run.start_ms <= first_ms <= call.packets[at - 1].sent_ms
    invariant has_packet_at(call.packets, first_ms)
    invariant has_no_pause(call.packets, rule.pause_ms, first_ms, call.packets[at - 1].sent_ms + 1)
    invariant every from_ms: Int, to_ms: Int {
      if run.start_ms <= from_ms < first_ms { not is_long_part(call.packets, rule, from_ms, to_ms) }
    }

    if not follows_pause(call, rule, at) { continue }
    if call.packets[at - 1].sent_ms + 1 - first_ms > rule.outage_ms { return true }
    first_ms = call.packets[at].sent_ms
  }

  end_ms = end_of_run(first_ms, call.packets[to - 1].sent_ms, next_ms)
  prove if end_ms - first_ms > rule.outage_ms { is_long_part(call.packets, rule, first_ms, end_ms) }
  end_ms - first_ms > rule.outage_ms
}

// The long outage, if any, that starts after one millisecond and is over by another.
fn outage_between(call: Recording, rule: Rule, after_ms: Int, before_ms: Int) -> Span? {
  proved require is_all_lost(call.packets, after_ms + 1, before_ms)
  proved require has_delivery(call.packets, before_ms, before_ms + 1)
    or before_ms == call.duration_ms()
  claim if result is some(outage) {
    outage.kind == :outage
      and after_ms < outage.start_ms < outage.end_ms <= before_ms
      and is_long_outage(call.packets, rule, outage.start_ms, outage.end_ms)
      and (after_ms != -1 or outage.start_ms == 0)
      and (before_ms != call.duration_ms() or outage.end_ms == before_ms)
  }

  claim every start_ms: Int, end_ms: Int {
    if after_ms < start_ms
        and end_ms <= before_ms
        and is_long_outage(call.packets, rule, start_ms, end_ms) {
      result is some(outage) and outage.start_ms <= start_ms and end_ms <= outage.end_ms
    }
  }

  if before_ms - after_ms <= rule.outage_ms { return none }
  run = try run_between(call, after_ms, before_ms)
  if has_long_part(call, rule, run, before_ms) { Span { ..run, kind: :outage } } else { none }
}

// The outages are in order, within the recording, and never touch.
pub spec fn are_apart(outages: [Span], duration_ms: Int) -> Bool {
  (every outage in outages {
    outage.kind == :outage and 0 <= outage.start_ms < outage.end_ms <= duration_ms
  }) and every at in 1..outages.size { outages[at - 1].end_ms < outages[at].start_ms }
}

// Where the stretch before this outage starts, or the last stretch if there's no such outage.
pub spec fn gap_start(outages: [Span], at: Int) -> Int {
  if 0 < at <= outages.size { outages[at - 1].end_ms } else { 0 }
}

// Each stretch of time before an outage delivered a packet.
pub spec fn follow_deliveries(outages: [Span], packets: [Packet]) -> Bool {
  every at, outage in outages {
    outage.start_ms == 0 or has_delivery(packets, gap_start(outages, at), outage.start_ms)
  }
}

// So did the stretch after the last one, unless the whole recording was lost.
pub spec fn ends_with_delivery(outages: [Span], packets: [Packet], duration_ms: Int) -> Bool {
  start_ms = gap_start(outages, outages.size)
  start_ms == duration_ms
    or has_delivery(packets, start_ms, duration_ms)
    or is_all_lost(packets, 0, duration_ms)
}

pub fn find(call: Recording, rule: Rule) -> List<Span> {
  claim are_apart(result, call.duration_ms())
  claim follow_deliveries(result, call.packets)
  claim ends_with_delivery(result, call.packets, call.duration_ms())
  claim isolates_outages(result, call.packets, rule)

  var outages = List<Span>(), delivered_ms = -1
  for at, packet in call.packets {
    invariant delivered_ms == -1 or any earlier in call.packets[..at] {
      earlier.sent_ms == delivered_ms and not earlier.is_lost()
    }

    invariant every earlier in call.packets[..at] {
      earlier.is_lost() or earlier.sent_ms <= delivered_ms
    }

    invariant are_apart(outages, delivered_ms)

    invariant every start_ms: Int, end_ms: Int {
      if start_ms <= delivered_ms and is_long_outage(call.packets, rule, start_ms, end_ms) {
        holds_outage(outages, start_ms, end_ms)
      }
    }

    if packet.is_lost() { continue }
    if outage_between(call, rule, delivered_ms, packet.sent_ms) is some(outage) {
      outages.push(outage)
    }

    delivered_ms = packet.sent_ms
  }

  if outage_between(call, rule, delivered_ms, call.duration_ms()) is some(outage) {
    outages.push(outage)
  }

  outages
}
