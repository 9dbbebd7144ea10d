// Divides a recording's time into the spans that become its phases. They go to the outages first,
// and then, while any are left, to the stalls, the changes and the rare bursts.
import ./boundaries
import ./bursts { Burst }
import ./outages { are_apart, holds_outage, is_long_outage, isolates_outages }
import ./recording { Packet, Recording }
import ./runs { Runs }
import ./series { Series }
import ./spans { Span, covers }
import ./stalls { Stall }

pub type PhaseCount = Int where it >= 1

pub data Limits { max_phases: PhaseCount, outage_rule: outages.Rule }

pub data TooComplex { outage_count: Int, phases_needed: Int }

// All that SPEC.md asks of a recording's phases.
pub spec fn is_allowed(spans: [Span], call: Recording, limits: Limits) -> Bool {
  spans.size <= limits.max_phases
    and covers(spans, call.duration_ms())
    and isolates_outages(spans, call.packets, limits.outage_rule)
}

// No span but an outage loses everything for longer than the threshold, unless all was lost.
pub spec fn has_no_blackout(spans: [Span], call: Recording, threshold_ms: Int) -> Bool {
  outages.is_all_lost(call.packets, 0, call.duration_ms()) or every span in spans {
    span.kind == :outage
      or span.end_ms - span.start_ms <= threshold_ms
      or outages.has_delivery(call.packets, span.start_ms, span.end_ms)
  }
}

// The span holds the whole stall, ends with it, and delivered nothing before it.
pub spec fn is_span_of(span: Span, stall: Stall, call: Recording) -> Bool {
  span.start_ms <= stall.start_ms
    and span.end_ms == stall.end_ms
    and outages.is_all_lost(call.packets, span.start_ms, stall.start_ms)
}

// Each span that's marked as a stall's is the span of one of these.
pub spec fn keeps_stalls_whole(spans: [Span], call: Recording, found_stalls: [Stall]) -> Bool {
  every span in spans {
    if span.kind == :stall {
      any stall in found_stalls { is_span_of(span, stall, call) }
    }
  }
}

spec fn is_undivided(stall: Stall, spans: [Span]) -> Bool {
  every span in spans { span.end_ms <= stall.start_ms or stall.end_ms <= span.end_ms }
}

// The spans cover the call, set each outage apart and divide no stall. That holds while the stalls
// get their spans, however many that makes.
spec fn respects_outages_and_stalls(
  spans: [Span],
  call: Recording,
  limits: Limits,
  found_stalls: [Stall],
) -> Bool {
  covers(spans, call.duration_ms())
    and isolates_outages(spans, call.packets, limits.outage_rule)
    and has_no_blackout(spans, call, limits.outage_rule.outage_ms)
    and keeps_stalls_whole(spans, call, found_stalls)
    and stalls.are_placed(found_stalls, call, limits.outage_rule)
    and every stall in found_stalls { is_undivided(stall, spans) }
}

spec fn is_gap(span: Span, found: [Span], duration_ms: Int) -> Bool {
  any at in 0..=found.size {
    span.start_ms == outages.gap_start(found, at)
      and span.end_ms == if at < found.size { found[at].start_ms } else { duration_ms }
  }
}

// The outages, and one span for each stretch of time around them.
fn fill_gaps(found: [Span], duration_ms: Size) -> List<Span> {
  proved require are_apart(found, duration_ms)
  claim covers(result, duration_ms)
  claim every outage in found { result.has(outage) }
  claim every span in result {
    if span.kind == :outage { found.has(span) }
  }

  claim every at in 1..result.size { result[at - 1].kind == :outage or result[at].kind == :outage }
  claim every span in result { span.kind == :outage or is_gap(span, found, duration_ms) }
  claim every span in result {
    if span.kind == :stall { found.has(span) }
  }

  var spans = List<Span>(), covered_ms = 0
  for at, outage in found {
    invariant covered_ms == if at == 0 { 0 } else { found[at - 1].end_ms }
    invariant covers(spans, covered_ms)

    if covered_ms < outage.start_ms {
      spans.push(Span { start_ms: covered_ms, end_ms: outage.start_ms, kind: :ordinary })
    }

    spans.push(outage)
    covered_ms = outage.end_ms
  }

  if covered_ms < duration_ms {
    spans.push(Span { start_ms: covered_ms, end_ms: duration_ms, kind: :ordinary })
  }

  spans
}

// Any division into allowed phases has a boundary wherever these spans do, so it has no fewer.
proof fn none_has_fewer(
  fewest: [Span],
  other: [Span],
  packets: [Packet],
  rule: outages.Rule,
  duration_ms: Int,
  at: Int,
) {
  require covers(fewest, duration_ms), isolates_outages(fewest, packets, rule)
  require covers(other, duration_ms), isolates_outages(other, packets, rule)
  require every index in 1..fewest.size {
    fewest[index - 1].kind == :outage or fewest[index].kind == :outage
  }

  require 0 <= at < fewest.size
  decreases at
  claim at < other.size and other[at].start_ms <= fewest[at].start_ms

  if at > 0 {
    none_has_fewer(fewest, other, packets, rule, duration_ms, at - 1)
    outage = if fewest[at].kind == :outage { fewest[at] } else { fewest[at - 1] }
    prove holds_outage(other, outage.start_ms, outage.end_ms)
    prove every span in other {
      if span.kind == :outage { holds_outage(fewest, span.start_ms, span.end_ms) }
    }

    // Each division's outages lie within the other's, so they're the same.
    prove any span in other {
      span.kind == :outage and span.start_ms == outage.start_ms and span.end_ms == outage.end_ms
    }
  }
}

// Gives each outage a span, and one to each stretch of time around them.
fn divide_at_outages(call: Recording, limits: Limits) -> List<Span> {
  claim if succeeds { is_allowed(result, call, limits) }
  claim if succeeds { has_no_blackout(result, call, limits.outage_rule.outage_ms) }
  claim every found_stalls: List<Stall> {
    if succeeds and stalls.are_placed(found_stalls, call, limits.outage_rule) {
      respects_outages_and_stalls(result, call, limits, found_stalls)
    }
  }

  // A recording is rejected only if there's no way at all to divide it.
  claim if fails {
    every other: List<Span> { not is_allowed(other, call, limits) }
  }

  found = outages.find(call, limits.outage_rule)
  spans = fill_gaps(found, call.duration_ms())
  prove isolates_outages(spans, call.packets, limits.outage_rule)
  if spans.size > limits.max_phases {
    prove every other: List<Span> { not is_allowed(other, call, limits) } by {
      if is_allowed(other, call, limits) {
        none_has_fewer(
          spans,
          other,
          call.packets,
          limits.outage_rule,
          call.duration_ms(),
          spans.size - 1,
        )
      }
    }

    fail TooComplex { outage_count: found.size, phases_needed: spans.size }
  }

  spans
}

// Gives the stall a span of its own, if there are enough left. That takes in any time before it
// that would be left without a delivered packet.
fn add_stall_span(edit spans: List<Span>, call: Recording, limits: Limits, stall: Stall) {
  proved require covers(spans, call.duration_ms())
    and isolates_outages(spans, call.packets, limits.outage_rule)
  proved require stalls.is_placed(stall, call, limits.outage_rule) and is_undivided(stall, spans)
  claim spans.size <= max(old spans.size, limits.max_phases)
  claim covers(spans, call.duration_ms())
  claim isolates_outages(spans, call.packets, limits.outage_rule)
  claim if has_no_blackout(old spans, call, limits.outage_rule.outage_ms) {
    has_no_blackout(spans, call, limits.outage_rule.outage_ms)
  }

  claim every span in spans {
    if span.kind == :stall { (old spans).has(span) or is_span_of(span, stall, call) }
  }

  claim every span in spans {
    span.end_ms == stall.start_ms
      or span.end_ms == stall.end_ms
      or any was in old spans { was.end_ms == span.end_ms }
  }

  at = spans.partition_point(span => span.end_ms <= stall.start_ms)
  whole = spans[at]
  prove whole.kind != :outage
  has_before = call.sent_during(whole.start_ms, stall.start_ms).any(packet => not packet.is_lost())
  has_after = stall.end_ms < whole.end_ms

  // So a span that's left before the stall's is never a blackout.
  prove has_before == outages.has_delivery(call.packets, whole.start_ms, stall.start_ms)

  if spans.size + Int(has_before) + Int(has_after) > limits.max_phases { return }

  start_ms = if has_before { stall.start_ms } else { whole.start_ms }
  spans[at] = Span { start_ms, end_ms: stall.end_ms, kind: :stall }
  if has_after {
    spans.insert(at + 1, Span { start_ms: stall.end_ms, end_ms: whole.end_ms, kind: :ordinary })
  }

  if has_before {
    spans.insert(at, Span { start_ms: whole.start_ms, end_ms: start_ms, kind: :ordinary })
  }
}

fn with_every_stall(
  take spans: List<Span>,
  call: Recording,
  limits: Limits,
  found_stalls: [Stall],
) -> List<Span> {
  proved require respects_outages_and_stalls(spans, call, limits, found_stalls)
  claim respects_outages_and_stalls(result, call, limits, found_stalls)

  unlimited = Limits { ..limits, max_phases: Int.max_value() }
  for stall in found_stalls {
    invariant respects_outages_and_stalls(spans, call, limits, found_stalls)

    add_stall_span(edit spans, call, unlimited, stall)
  }

  spans
}

// Gives the stalls what spans are left, longest hold first, and the earlier on a tie.
fn add_stall_spans(edit spans: List<Span>, call: Recording, limits: Limits, found_stalls: [Stall]) {
  proved require spans.size <= limits.max_phases
    and respects_outages_and_stalls(spans, call, limits, found_stalls)
  claim spans.size <= limits.max_phases
    and respects_outages_and_stalls(spans, call, limits, found_stalls)

  // If they all fit, any order will do, and the order of time has far fewer spans to move.
  all = with_every_stall(spans, call, limits, found_stalls)
  if all.size <= limits.max_phases {
    spans = all
    return
  }

  for stall in found_stalls.sorted_by(each => (-each.hold_ms, each.start_ms)) {
    invariant spans.size <= limits.max_phases
      and respects_outages_and_stalls(spans, call, limits, found_stalls)

    prove found_stalls.has(stall)
    add_stall_span(edit spans, call, limits, stall)
  }
}

// The least number of phases that fits every outage and every stall.
pub fn phases_for_all(call: Recording, limits: Limits, found_stalls: [Stall]) -> Int {
  proved require stalls.are_placed(found_stalls, call, limits.outage_rule)

  spans = fill_gaps(outages.find(call, limits.outage_rule), call.duration_ms())
  with_every_stall(spans, call, limits, found_stalls).size
}

// Whether a phase would drop every packet for longer than the threshold, as only an outage may.
fn is_blackout(call: Recording, threshold_ms: Size, start_ms: Int, end_ms: Int) -> Bool {
  end_ms - start_ms > threshold_ms
    and call.sent_during(start_ms, end_ms).all(packet => packet.is_lost())
}

// Where a phase ends, given the next packet that isn't its own. A silence after its last packet
// mustn't make it a blackout.
fn end_of_phase(call: Recording, threshold_ms: Size, start_ms: Int, next_ms: Int) -> Int {
  require start_ms < next_ms
  claim start_ms < result <= next_ms

  if not is_blackout(call, threshold_ms, start_ms, next_ms) { return next_ms }
  packets = call.sent_during(start_ms, next_ms)
  packets[packets.size - 1].sent_ms + 1
}

// Cuts a span in two, so that the second part's packets start at this millisecond. It stays whole
// if either part would be a blackout, as losses with a pause between them can be.
fn cut(edit spans: List<Span>, call: Recording, threshold_ms: Size, at_ms: Int) {
  claim spans.size <= old spans.size + 1
  claim if has_no_blackout(old spans, call, threshold_ms) {
    has_no_blackout(spans, call, threshold_ms)
  }

  claim every duration_ms: Int {
    if covers(old spans, duration_ms) { covers(spans, duration_ms) }
  }

  claim every span in old spans {
    if span.kind != :ordinary { spans.has(span) }
  }

  claim every span in spans {
    if span.kind != :ordinary { (old spans).has(span) }
  }

  at = spans.partition_point(span => span.end_ms <= at_ms)
  whole = spans[at]
  if whole.kind != :ordinary or at_ms <= whole.start_ms {
    panic("a cut only pays inside a span that delivered packets, and none is sought in a stall's")
  }

  end_ms = end_of_phase(call, threshold_ms, whole.start_ms, at_ms)
  if is_blackout(call, threshold_ms, whole.start_ms, end_ms) { return }
  if is_blackout(call, threshold_ms, end_ms, whole.end_ms) { return }

  spans[at].end_ms = end_ms
  spans.insert(at + 1, Span { ..whole, start_ms: end_ms })
}

// Cuts the ordinary spans where the network changes most.
fn cut_at_changes(edit spans: List<Span>, call: Recording, limits: Limits, found_stalls: [Stall]) {
  proved require is_allowed(spans, call, limits)
  proved require has_no_blackout(spans, call, limits.outage_rule.outage_ms)
  proved require keeps_stalls_whole(spans, call, found_stalls)
  claim is_allowed(spans, call, limits)
  claim has_no_blackout(spans, call, limits.outage_rule.outage_ms)
  claim keeps_stalls_whole(spans, call, found_stalls)

  starts_ms = spans.map(span => span.start_ms)
  whole_ms = spans.filter(span => span.kind == :stall).map(span => span.start_ms)
  series = Series.new(call, found_stalls)
  runs = Runs.new(call.packets)
  cuts = boundaries.choose(series, runs, starts_ms, limits.max_phases - spans.size, whole_ms)
  for at, cut_ms in cuts {
    invariant spans.size + cuts.size - at <= limits.max_phases
    invariant covers(spans, call.duration_ms())
    invariant isolates_outages(spans, call.packets, limits.outage_rule)

    cut(edit spans, call, limits.outage_rule.outage_ms, cut_ms)
  }
}

// Gives the burst a span of its own, if there are enough left. The spans of the delivered packets
// on each side, which may be the same one, then reach up to it.
fn add_burst_span(edit spans: List<Span>, call: Recording, limits: Limits, burst: Burst) {
  proved require is_allowed(spans, call, limits)
    and bursts.is_short_run(burst, call, limits.outage_rule)
  claim is_allowed(spans, call, limits)
  claim if has_no_blackout(old spans, call, limits.outage_rule.outage_ms) {
    has_no_blackout(spans, call, limits.outage_rule.outage_ms)
  }

  claim every found: List<Stall> {
    if stalls.are_placed(found, call, limits.outage_rule)
        and keeps_stalls_whole(old spans, call, found) {
      keeps_stalls_whole(spans, call, found)
    }
  }

  from = spans.partition_point(span => span.start_ms <= burst.after_ms)
  to = spans.partition_point(span => span.end_ms <= burst.before_ms)
  if from + 1 + spans.size - to > limits.max_phases { return }

  // A stall's span keeps the losses that follow its packets, and any that it took in at the start.
  if spans[max(from - 1, 0)].kind == :stall { return }

  spans = spans[..from] + [burst.span] + spans[to..]
  if from > 0 { spans[from - 1].end_ms = burst.span.start_ms }
  if from + 1 < spans.size { spans[from + 1].start_ms = burst.span.end_ms }
}

pub fn divide(call: Recording, limits: Limits, found_stalls: [Stall]) -> List<Span> {
  proved require stalls.are_placed(found_stalls, call, limits.outage_rule)
  claim if succeeds { is_allowed(result, call, limits) }
  claim if succeeds { has_no_blackout(result, call, limits.outage_rule.outage_ms) }
  claim if succeeds { keeps_stalls_whole(result, call, found_stalls) }
  claim if fails {
    every other: List<Span> { not is_allowed(other, call, limits) }
  }

  var spans = divide_at_outages(call, limits)
  add_stall_spans(edit spans, call, limits, found_stalls)
  cut_at_changes(edit spans, call, limits, found_stalls)

  rare = bursts.find_rare(call, limits.outage_rule, spans)
  for burst in rare { add_burst_span(edit spans, call, limits, burst) }

  spans
}
