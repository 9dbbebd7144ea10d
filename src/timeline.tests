import ./calls { Conditions, Step, pictured, recorded, stepped, freeze, stalling, timed, limits_of }
import ./loss
import ./records { Record }

fn divided(call: Recording, max_phases: PhaseCount, outage_ms: Size = 30) -> List<Span> {
  divide(call, limits_of(max_phases, outage_ms), found_stalls: [])
}

// The spans in which `divide` looks for rare bursts.
fn divide_before_bursts(call: Recording, limits: Limits, found_stalls: [Stall]) -> List<Span> {
  var spans = divide_at_outages(call, limits)
  add_stall_spans(edit spans, call, limits, found_stalls)
  cut_at_changes(edit spans, call, limits, found_stalls)
  spans
}

fn starts(picture: Str, max_phases: PhaseCount) -> List<Int> {
  divided(pictured(picture), max_phases).map(span => span.start_ms)
}

test "each outage needs a phase, and so does each stretch around it" {
  expect starts("..xxx.xxx..", 5) == [0, 40, 100, 120, 180]
  expect starts("..xxx.xxx..", 4) fails TooComplex { outage_count: 2, phases_needed: 5 }
}

test "an outage at either end needs no phase beyond it" {
  expect starts("xxx.xxx", 3) == [0, 60, 80]
  expect starts("xxx", 1) == [0]
}

test "one packet makes one phase of a millisecond" {
  expect divided(pictured(each(".", "x")), 8) == [Span { start_ms: 0, end_ms: 1, kind: :ordinary }]
}

test "the phases that outages leave over go to whichever stretch needs them most" {
  call = recorded([
    Conditions { ms: 5_000 },
    Conditions { ms: 5_000, delay_ms: 45.0 },
    Conditions { ms: 1_000, loss: 1.0 },
    Conditions { ms: 5_000, delay_ms: 300.0 },
    Conditions { ms: 5_000 },
  ])

  expect divided(call, 3).map(span => span.start_ms) == [0, 10_000, 11_000]
  expect divided(call, 4).map(span => span.start_ms) == [0, 10_000, 11_000, 16_000]
  expect divided(call, 9).map(span => span.start_ms) == [0, 5_000, 10_000, 11_000, 16_000]
}

// Some packets in a row, evenly spaced, and then a time in which none is sent.
data Spurt { packets: SpurtSize, delay_ms: u8?, pause_ms: u8 }
type SpurtSize = Int where 1 <= it <= 60
type Spurts = List<Spurt> where 1 <= it.size <= 8

fn in_spurts(spurts: Spurts, interval_ms: Int = 1) -> Recording {
  var rows = List<Record>(), sent_us = 0
  for spurt in spurts {
    for _ in 0..spurt.packets {
      rows.push(Record { sent_us, received_us: spurt.delay_ms.map(ms => sent_us + Int(ms) * 1000) })
      sent_us += interval_ms * 1000
    }

    sent_us += Int(spurt.pause_ms) * 1000
  }

  Recording.new(rows, 0, none)
}

test "only an outage drops everything for longer than the threshold" (spurts: Spurts) {
  call = in_spurts(spurts)
  limits =
    limits_of(max_phases: each(9, 20), outage_ms: each(0, 20, 100), pause_ms: each(10, 2_000))

  spans = divide(call, limits, found_stalls: [])

  // If the whole recording was lost, a pause has no other phase to go in.
  has_pause =
    spurts[..spurts.size - 1].any(spurt => Int(spurt.pause_ms) + 1 > limits.outage_rule.pause_ms)
  if has_pause and call.packets.all(packet => packet.is_lost()) {
    expect spans.size == 1
    return
  }

  for span in spans {
    own = call.sent_during(span.start_ms, span.end_ms)
    is_long = span.end_ms - span.start_ms > limits.outage_rule.outage_ms
    expect not own.is_empty()
    expect (is_long and own.all(packet => packet.is_lost())) == (span.kind == :outage)
  }
}

test "a few losses are never an outage, however long the pauses between them" (spurts: Spurts) {
  call = in_spurts(spurts.map(spurt => Spurt { ..spurt, pause_ms: max(spurt.pause_ms, 10) }))
  spans =
    divide(call, limits_of(max_phases: each(1, 8), outage_ms: 120, pause_ms: 10), found_stalls: [])
  expect not spans.any(span => span.kind == :outage)
}

test "losses around a hold share a phase with delivered packets, wherever they lie" {
  held = "x".repeat(20) + " ".repeat(3_000) + "x".repeat(20)
  (clean, lossy) = (".".repeat(500), "....x".repeat(100))
  call = pictured(each(held + clean, clean + held, lossy + held + clean, lossy + held + lossy))
  for span in divided(call, 8, 500) {
    expect call.sent_during(span.start_ms, span.end_ms).any(packet => not packet.is_lost())
  }
}

// A burst of 140 to 500 ms, and what follows it: perhaps a long silence, and then delivered
// packets.
data Blip { lost: BlipSize, is_silent_after: Bool, delivered: Stretch, delay_ms: u8 }
type BlipSize = Int where 7 <= it <= 25
type Stretch = Int where 200 <= it <= 400
type Blips = List<Blip> where 1 <= it.size <= 2

test "with phases to spare, a call's only bursts are replayed when they happened" (
  lead: u8,
  blips: Blips,
) {
  var script: List<Conditions> = [Conditions { ms: 20 * Int(lead) }]
  var expected = List<Span>()
  for blip in blips {
    start_ms = script.sum(part => part.ms)
    length_ms = if blip.is_silent_after { 20 * blip.lost - 19 } else { 20 * blip.lost }
    expected.push(Span { start_ms, end_ms: start_ms + length_ms, kind: :ordinary })
    script.push(Conditions { ms: 20 * blip.lost, loss: 1.0 })
    if blip.is_silent_after { script.push(Conditions { ms: 60_000, is_silent: true }) }
    script.push(Conditions { ms: 20 * blip.delivered, delay_ms: F64(blip.delay_ms) })
  }

  call = recorded(script)
  spans = divided(call, 8, 500)
  for burst in expected {
    expect spans.has(burst) or fills_first_phase(burst, spans[0], call)
  }
}

test "however much is lost at random, a lone burst gets its phase unless chance made two more runs" {
  set_time_limit(120s)
  (seed, burst_ms) = (each(0..20), each(120, 200, 400))
  around = Conditions { ms: 1_000 * (10 + seed), loss: each(0.0005, 0.001, 0.002, 0.005, 0.01) }
  edge = Conditions { ms: 20 }
  call = recorded([around, edge, Conditions { ms: burst_ms, loss: 1.0 }, edge, around], seed)
  if call.packets.split_where(packet => not packet.is_lost()).count(run => run.size > 1) > 2 {
    return
  }

  start_ms = around.ms + edge.ms
  burst = Span { start_ms, end_ms: start_ms + burst_ms, kind: :ordinary }
  expect divided(call, 8, 500).has(burst)
}

// The burst is so much of the call's first phase that its loss counts as scattered.
fn fills_first_phase(burst: Span, phase: Span, call: Recording) -> Bool {
  tally = loss.fit(call.sent_during(phase.start_ms, phase.end_ms))
  phase.end_ms >= burst.end_ms and tally.bursts == 0 and tally.scattered >= tally.delivered
}

test "a phase that's mostly one run of losses has no burst, and stays whole" {
  call = recorded([
    Conditions { ms: 20 },
    Conditions { ms: 140, loss: 1.0 },
    Conditions { ms: 4_000, delay_ms: 0.0 },
  ])

  expect divided(call, 8, 500).map(span => span.start_ms) == [0, 160]
}

// Where the phases start in a clean call with these bursts, which come every 4 s.
fn starts_around(losses: [Int], max_phases: PhaseCount) -> List<Int> {
  picture = losses.map(lost => "x".repeat(lost).pad_end(200, '.')).join("")
  divided(pictured(".".repeat(200) + picture), max_phases, 500).map(span => span.start_ms)
}

test "only a phase's one or two bursts get their own, and only if they last over 100 ms" {
  expect starts_around([5], 8) == [0]
  expect starts_around([6], 8) == [0, 4_000, 4_120]
  expect starts_around([5, 6], 8) == [0, 8_000, 8_120]
  expect starts_around([6, 6], 8) == [0, 4_000, 4_120, 8_000, 8_120]
  expect starts_around([5, 6, 5], 8) == [0]
}

test "on a tie the earlier burst comes first, and none takes a phase from an outage" {
  expect starts_around([6, 6], 4) == [0, 4_000, 4_120]
  expect starts_around([6], 2) == [0]
  expect starts_around([6, 30], 4) == [0, 8_000, 8_600]
  expect starts_around([6, 30, 7], 6) == [0, 8_000, 8_600, 12_000, 12_140]
}

test "a burst that needs one phase gets it, though a longer one was skipped" {
  picture = "x".repeat(6) + ".".repeat(200) + "x".repeat(10) + ".".repeat(200)
  expect divided(pictured(picture), 2, 500).map(span => span.start_ms) == [0, 120]
}

test "a burst with a pause in it is skipped" {
  call = pictured(".".repeat(200) + "xxxx    xxxx" + ".".repeat(200))
  expect divide(call, limits_of(max_phases: 8, outage_ms: 500, pause_ms: 99), found_stalls: []).size
    == 1
  expect divide(
    call,
    limits_of(max_phases: 8, outage_ms: 500, pause_ms: 100),
    found_stalls: [],
  ).size == 3
}

test "losses in the millisecond before an outage don't make it a burst" {
  delivered = List.filled(200, Step { gap_ms: 1, delay_ms: 9, is_lost: false })
  lost = Step { gap_ms: 1, delay_ms: 9, is_lost: true }
  edge = List.filled(8, Step { ..lost, gap_ms: 0 })
  call = stepped(delivered + edge + List.filled(300, lost) + delivered)
  expect divided(call, 8, 200).map(span => span.kind) == [:ordinary, :outage, :ordinary]
}

// The bursts in a phase that should get their own, from the README's words.
fn plain_bursts(call: Recording, phase: Span, pause_ms: Int) -> List<Span> {
  own = call.sent_during(phase.start_ms, phase.end_ms)
  count = loss.fit(own).bursts
  if count > 2 { return [] }

  runs = own.split_where(packet => not packet.is_lost()).sorted_by(run => run.size)
  delivered_ms = call.packets.filter(packet => not packet.is_lost()).map(packet => packet.sent_ms)
  runs.last_items(count).filter_map(run => {
    after_ms = delivered_ms.last_where(ms => ms < run[0].sent_ms) else -1
    next_ms = delivered_ms.first_where(ms => ms > run[0].sent_ms) else call.duration_ms()
    lost_ms = call.packets.map(packet => packet.sent_ms).filter(ms => after_ms < ms < next_ms)
    for at in 1..lost_ms.size {
      if lost_ms[at] - lost_ms[at - 1] > pause_ms { return none }
    }

    (start_ms, last_ms) = (lost_ms[0], lost_ms[lost_ms.size - 1])
    end_ms = if next_ms - last_ms > last_ms - start_ms { last_ms + 1 } else { next_ms }
    if end_ms - start_ms > 100 { Span { start_ms, end_ms, kind: :ordinary } } else { none }
  })
}

test "bursts get the phases that a plain model gives them" (spurts: Spurts) {
  call = in_spurts(spurts, interval_ms: 5)
  limits = limits_of(max_phases: each(2, 3, 4, 6, 9), outage_ms: 500, pause_ms: each(50, 2_000))
  phases = divide_before_bursts(call, limits, found_stalls: []) catch _ { return }
  rare = phases.flat_map(phase => plain_bursts(call, phase, limits.outage_rule.pause_ms))
  var edges = phases.map(phase => phase.start_ms) + [call.duration_ms()]
  for burst in rare.sorted_by(span => (span.start_ms - span.end_ms, span.start_ms)) {
    // No phase is left with only the silence after the burst.
    others = edges.filter(ms => {
      ms < burst.start_ms or call.count_before(ms) > call.count_before(burst.end_ms)
    })

    wanted = Set.of(others + [burst.start_ms, burst.end_ms]).keys().sorted()
    if wanted.size - 1 <= limits.max_phases { edges = wanted }
  }

  expect divide(call, limits, found_stalls: []).map(span => span.start_ms) + [call.duration_ms()]
    == edges
}

// Where each phase starts, and whether it's a stall's.
fn stall_starts(call: Recording, max_phases: PhaseCount) -> List<(Int, Bool)> {
  limits = limits_of(max_phases, outage_ms: 500)
  spans = divide(call, limits, stalls.find(call, limits.outage_rule, 500))
  spans.map(span => (span.start_ms, span.kind == :stall))
}

const quiet = Conditions { ms: 4_000 }

test "a stall that needs one phase gets it, though a longer one was skipped" {
  call =
    recorded([quiet, freeze(2_000), quiet, freeze(600), Conditions { ms: 600, loss: 1.0 }, quiet])
  expect stall_starts(call, 4) == [(0, false), (10_000, true), (10_600, false), (11_200, false)]
}

test "a stall's phase takes in the time since the start or an outage, if that delivered nothing" {
  stall: List<(Int, Int?)> = [(5_000, 40), (5_000, 1_040), (6_000, 40)]
  expect stall_starts(timed([(0, none), (20, none)] + stall), 2) == [(0, true), (6_000, false)]
  expect stall_starts(timed([(0, none), (600, none)] + stall), 3)
    == [(0, false), (601, true), (6_000, false)]
}

test "a burst that a stall's phase took in stays there" {
  lost: List<(Int, Int?)> = List.filled_by(10, at => (20 * at, none))
  held = List.filled_by(100, at => (200 + 20 * at, some(2_040 - 20 * at)))
  call = timed(lost + [(200, 40)] + held + [(2_200, 40)])
  expect stall_starts(call, 8) == [(0, true), (2_200, false)]
}

test "the silence between a rare burst and a stall goes to the stall's phase" {
  burst = Conditions { ms: 200, loss: 1.0 }
  call = recorded([quiet, burst, Conditions { ms: 9_000, is_silent: true }, freeze(1_000), quiet])
  expect stall_starts(call, 8) == [(0, false), (4_000, false), (4_181, true), (14_200, false)]
}

// The stalls that get phases, in order, and the edges that they and the outages need. It's from the
// words under Stalls in README.md.
fn plain_sharing(call: Recording, limits: Limits, found: [Stall]) -> (List<Stall>, Set<Int>) {
  gaps = outages.find(call, limits.outage_rule)
  var edges = Set.of([0, call.duration_ms()] + gaps.flat_map(gap => [gap.start_ms, gap.end_ms]))
  var chosen = List<Stall>()
  for stall in found.sorted_by(each => -each.hold_ms) {
    since_ms = gaps.last_where(gap => gap.end_ms <= stall.start_ms)?.end_ms else 0
    is_first = not call.packets.any(
      packet => since_ms <= packet.sent_ms < stall.start_ms and not packet.is_lost()
    )
    wanted = edges.union(Set.of([if is_first { since_ms } else { stall.start_ms }, stall.end_ms]))
    if wanted.size - 1 > limits.max_phases { continue }
    edges = wanted
    chosen.push(stall)
  }

  (chosen.sorted_by(stall => stall.start_ms), edges)
}

test "stalls get the phases that a plain model gives them, and nothing divides those" {
  call = stalling(each(0..60))
  limits = limits_of(max_phases: each(2, 5, 8, 30), outage_ms: each(20, 500), pause_ms: 300)
  found = stalls.find(call, limits.outage_rule, each(0, 30))
  without = divide(call, limits, found_stalls: []) catch _ {
    expect divide(call, limits, found) fails TooComplex { .. }
    return
  }

  (chosen, edges) = plain_sharing(call, limits, found)
  before_bursts = divide_before_bursts(call, limits, found).map(span => span.start_ms)
  expect Set.of(before_bursts + [call.duration_ms()]).has_all(edges)

  spans = divide(call, limits, found)
  expect spans.filter(span => span.kind == :outage) == without.filter(span => span.kind == :outage)
  own = spans.filter(span => span.kind == :stall)
  expect own.map(span => span.end_ms) == chosen.map(stall => stall.end_ms)
  for at, span in own {
    expect span.start_ms <= chosen[at].start_ms
    expect call.sent_during(span.start_ms, chosen[at].start_ms).all(packet => packet.is_lost())
  }
}

test "the delays in a stall don't move any boundary" {
  call = stalling(each(0..60))
  limits = limits_of(max_phases: each(2, 4, 8), outage_ms: 500)
  found = stalls.find(call, limits.outage_rule, 30)
  rows = call.packets.map(packet => {
    is_held = found.any(stall => stall.start_ms <= packet.sent_ms < stall.end_ms)
    extra_us = if is_held { 1_000 * (packet.sent_ms % 977) } else { 0 }
    sent_us = 1_000 * packet.sent_ms
    Record { sent_us, received_us: packet.delay_us.map(us => sent_us + us + extra_us) }
  })

  spans = divide(call, limits, found) catch _ { return }
  expect divide(Recording.new(rows, 0, none), limits, found) == spans
}
