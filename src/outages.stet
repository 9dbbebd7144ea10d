// Finds the times when nothing got through.
import ./recording { Packet, Recording }

// The milliseconds from `start_ms` up to, but not including, `end_ms`.
pub data Span { start_ms: Int, end_ms: Int, is_outage: Bool }

pub spec fn is_all_lost(packets: [Packet], start_ms: Int, end_ms: Int) -> Bool {
  every packet in packets {
    if start_ms <= packet.sent_ms < end_ms { packet.delay_us is none }
  }
}

pub spec fn has_packet_at(packets: [Packet], ms: Int) -> Bool {
  any packet in packets { packet.sent_ms == ms }
}

// Whether this time is an outage, or a part of one, that's longer than the threshold. It starts
// with a lost packet. It ends just after one, or with a silence up to the next packet, if that
// silence is no longer than the losses before it. A longer one is a pause in sending.
pub spec fn is_long_outage(
  packets: [Packet],
  threshold_ms: Int,
  start_ms: Int,
  end_ms: Int,
) -> Bool {
  end_ms - start_ms > threshold_ms
    and is_all_lost(packets, start_ms, end_ms)
    and has_packet_at(packets, start_ms)
    and any last in packets {
      end_ms == last.sent_ms + 1
        or (has_packet_at(packets, end_ms) and 0 < end_ms - last.sent_ms <= last.sent_ms - start_ms)
    }
}

pub spec fn holds_outage(spans: [Span], start_ms: Int, end_ms: Int) -> Bool {
  any span in spans {
    span.is_outage and span.start_ms <= start_ms and end_ms <= span.end_ms
  }
}

// Every long outage lies within one outage span, and every outage span is a long outage.
pub spec fn isolates_outages(spans: [Span], packets: [Packet], threshold_ms: Int) -> Bool {
  (every start_ms: Int, end_ms: Int {
    if is_long_outage(packets, threshold_ms, start_ms, end_ms) {
      holds_outage(spans, start_ms, end_ms)
    }
  })
    and every span in spans {
      if span.is_outage {
        is_long_outage(packets, threshold_ms, span.start_ms, span.end_ms)
      }
    }
}

// The long outage, if any, that starts after one millisecond and is over by another.
fn outage_between(call: Recording, threshold_ms: Size, after_ms: Int, before_ms: Int) -> Span? {
  proved require is_all_lost(call.packets, after_ms + 1, before_ms)
  proved require has_packet_at(call.packets, before_ms) or before_ms == call.duration_ms()
  claim if result is some(outage) {
    outage.is_outage
      and after_ms < outage.start_ms < outage.end_ms <= before_ms
      and is_long_outage(call.packets, threshold_ms, outage.start_ms, outage.end_ms)
  }

  claim every start_ms: Int, end_ms: Int {
    if after_ms < start_ms
        and end_ms <= before_ms
        and is_long_outage(call.packets, threshold_ms, start_ms, end_ms) {
      result is some(outage) and outage.start_ms <= start_ms and end_ms <= outage.end_ms
    }
  }

  if before_ms - after_ms <= threshold_ms { return none }
  from = call.count_before(after_ms + 1)
  to = call.count_before(before_ms)
  if from >= to { return none }

  start_ms = call.packets[from].sent_ms
  last_ms = call.packets[to - 1].sent_ms
  end_ms = if before_ms - last_ms <= last_ms - start_ms { before_ms } else { last_ms + 1 }
  if end_ms - start_ms > threshold_ms { Span { start_ms, end_ms, is_outage: true } } else { none }
}

// The outages are in order, within the recording, and never touch.
pub spec fn are_apart(outages: [Span], duration_ms: Int) -> Bool {
  (every outage in outages {
    outage.is_outage and 0 <= outage.start_ms < outage.end_ms <= duration_ms
  }) and every at in 1..outages.size { outages[at - 1].end_ms < outages[at].start_ms }
}

pub fn find(call: Recording, threshold_ms: Size) -> List<Span> {
  claim are_apart(result, call.duration_ms())
  claim isolates_outages(result, call.packets, threshold_ms)

  var outages = List<Span>(), delivered_ms = -1
  for at, packet in call.packets {
    invariant delivered_ms == -1 or any earlier in call.packets[..at] {
      earlier.sent_ms == delivered_ms and not earlier.is_lost()
    }

    invariant every earlier in call.packets[..at] {
      earlier.is_lost() or earlier.sent_ms <= delivered_ms
    }

    invariant are_apart(outages, delivered_ms)

    invariant every start_ms: Int, end_ms: Int {
      if start_ms <= delivered_ms and is_long_outage(call.packets, threshold_ms, start_ms, end_ms) {
        holds_outage(outages, start_ms, end_ms)
      }
    }

    if packet.is_lost() { continue }
    if outage_between(call, threshold_ms, delivered_ms, packet.sent_ms) is some(outage) {
      outages.push(outage)
    }

    delivered_ms = packet.sent_ms
  }

  if outage_between(call, threshold_ms, delivered_ms, call.duration_ms()) is some(outage) {
    outages.push(outage)
  }

  outages
}
