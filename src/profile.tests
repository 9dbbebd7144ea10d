import random
import ./calls {
  Conditions, Gap, Step, Steps, pictured, freeze, recorded, rows_of, stalling, stepped, limits_of,
}
import ./drift { Ppm }
import ./moments { plain_moments }
import ./records { Record }

fn only_phase(call: Recording) -> Phase {
  Profile.new(call, limits_of(max_phases: 1, outage_ms: 60_000), found_stalls: []).phases[0]
}

fn expect_delays_of(phase: Phase, packets: [Packet]) {
  expected = plain_moments(packets)
  expect (F64(phase.delay_ms) - expected.mean_ms).abs() < 0.001
  expect (F64(phase.jitter_ms) - expected.deviation_ms()).abs() < 0.001
}

test "delay and jitter are the mean and standard deviation of the delivered packets" {
  steps = [(30, false), (200, true), (50, false)].map(((delay_ms, is_lost)) => Step {
    gap_ms: 1,
    delay_ms: u8(delay_ms),
    is_lost,
  })

  phase = only_phase(stepped(steps))
  expect phase.delay_ms == 40 and phase.jitter_ms == 10 and phase.loss_percent == 33.333333
}

test "a higher base delay adds to a phase's delay, and leaves its jitter alone" (
  steps: Steps,
  base_ms: units.Millis,
) {
  rows = rows_of(steps.flat_map(step => List.filled(100, step)))
  low = only_phase(Recording.new(rows, 0, 0))
  high = only_phase(Recording.new(rows, 0, base_ms))
  if low.lost_packets == low.packets { return }

  expect (high.delay_ms - base_ms - low.delay_ms).abs() <= 0.003
  expect high.jitter_ms == low.jitter_ms
}

test "each kind of loss is named" {
  expect only_phase(pictured("....")).loss_kind == :clean
  expect only_phase(pictured("..x.")).loss_kind == :scattered
  expect only_phase(pictured("xxxx")).loss_kind == :total
  expect only_phase(pictured("....................xxxxxxxx")).loss_kind == :bursts
  expect only_phase(pictured("..x..".repeat(40) + "x".repeat(30))).loss_kind == :mixed
}

test "an outage loses everything" {
  outage = Profile.new(
    pictured("..xxx.."),
    limits_of(max_phases: 3, outage_ms: 30),
    found_stalls: [],
  ).phases[1]
  expect outage.loss_kind == :outage and outage.packets == 3
  expect outage.loss_percent == 100 and outage.scattered_percent == 100 and outage.bursts is none
}

test "in the long run, the settings lose as much as the recording did" {
  conditions = Conditions {
    ms: 60_000,
    loss: each(0.0, 0.05),
    burst_start: each(0.0, 0.003, 0.1),
    burst_end: each(0.05, 0.4),
  }

  call = recorded([conditions], each(0..3))
  phase = only_phase(call)
  in_burst = phase.bursts.map(
    bursts => F64(bursts.start_percent) / F64(bursts.start_percent + bursts.end_percent)
  ) else 0.0
  replayed = 100.0 * in_burst + (1.0 - in_burst) * F64(phase.scattered_percent)
  actual = 100.0 * F64(call.packets.count(packet => packet.delay_us is none)) / 3_000.0
  expect (replayed - actual).abs() < 0.0001
}

test "the JSON reads back as the same profile" (profile: Profile) {
  expect json.decode<Profile>(profile.json_text()) == profile
}

type FewPhases = Int where 1 <= it <= 12

// The proofs are about calls that return, so this looks for one that panics.
test "any call gets a profile in which each phase has packets, or is too complex" (
  steps: Steps,
  max_phases: FewPhases,
  outage_ms: Gap,
) {
  call = stepped(steps.flat_map(step => List.filled(5, step)))
  fitted = Profile.new(call, limits_of(max_phases, outage_ms), found_stalls: []) catch e {
    expect e.phases_needed > max_phases
    return
  }

  expect fitted.phases.all(phase => phase.packets > 0)
  expect fitted.phases.all(phase => phase.loss_kind != :outage or phase.loss_percent == 100)
}

test "nor do extreme times and settings cause a panic" (
  first: Record,
  rest: List<Record>,
  ppm: Ppm,
  base: units.Millis?,
  limits: Limits,
  stall_ms: stalls.Threshold?,
) {
  call = Recording.new((rest + [first]).sorted_by(row => row.sent_us), ppm, base)
  found = stall_ms.map(ms => stalls.find(call, limits.outage_rule, ms)) else []
  _ = Profile.new(call, limits, found) catch _ { return }
}

// A stretch of a call: some delivered packets, and then some lost ones, so many times over.
data Pattern { delivered: Run, lost: Run, repeats: Run, delay_ms: u8 }
type Run = Int where 1 <= it <= 12
type Patterns = List<Pattern> where 1 <= it.size <= 8

fn patterned(patterns: Patterns) -> Recording {
  stepped(patterns.flat_map(pattern => {
    marks = (".".repeat(4 * pattern.delivered) + "x".repeat(pattern.lost)).repeat(pattern.repeats)
    marks.bytes.map(mark => Step { gap_ms: 1, delay_ms: pattern.delay_ms, is_lost: mark == 'x' })
  }))
}

test "each phase has the delay of its own packets, and its bursts are their longest runs of loss" (
  patterns: Patterns,
  max_phases: FewPhases,
) {
  call = patterned(patterns)
  for phase in Profile.new(
    call,
    limits_of(max_phases, outage_ms: 60_000),
    found_stalls: [],
  ).phases {
    own = call.packets.filter(packet => phase.start_ms <= packet.sent_ms < phase.end_ms())
    expect_delays_of(phase, own)

    bursts = phase.bursts else continue
    runs = own.split_where(packet => packet.delay_us is not none).map(run => run.size).sorted()
    mean_packets = F64(runs.last_items(bursts.count).sum()) / F64(bursts.count)
    expect (F64(bursts.mean_packets) - mean_packets).abs() < 0.001
    expect (100.0 / F64(bursts.end_percent) - mean_packets).abs() < 0.001
  }
}

test "in a call of many phases, each keeps its own kind and amount of loss" {
  parts = [
    (Conditions { ms: 120_000 }, LossKind.clean),
    (Conditions { ms: 120_000, delay_ms: 80.0, loss: 0.1 }, LossKind.scattered),
    (
      Conditions { ms: 120_000, delay_ms: 120.0, burst_start: 0.011, burst_end: 0.1 },
      LossKind.bursts,
    ),
    (Conditions { ms: 3_000, loss: 1.0 }, LossKind.outage),
    (
      Conditions { ms: 120_000, delay_ms: 160.0, loss: 0.05, burst_start: 0.003, burst_end: 0.1 },
      LossKind.mixed,
    ),
  ]

  // Each part comes first in one of the calls.
  first = each(0..5)
  story = parts[first..] + parts[..first]
  call = recorded(story.map(part => part.0), first)
  phases = Profile.new(call, limits_of(max_phases: 5, outage_ms: 2_500), found_stalls: []).phases
  expect phases.map(phase => phase.loss_kind) == story.map(part => part.1)

  var start_ms = 0
  for at, (conditions, _) in story {
    own = call.sent_during(start_ms, start_ms + conditions.ms)
    runs = own.split_where(packet => packet.delay_us is not none).map(run => run.size)
    expect (F64(phases[at].loss_percent) - 100.0 * F64(runs.sum()) / F64(own.size)).abs() < 0.1
    if phases[at].bursts is some(bursts) { expect bursts.count >= runs.count(run => run >= 8) }
    start_ms += conditions.ms
  }
}

fn phases_with_stalls(call: Recording, max_phases: timeline.PhaseCount) -> List<Phase> {
  limits = limits_of(max_phases, outage_ms: 500)
  Profile.new(call, limits, stalls.find(call, limits.outage_rule, 500)).phases
}

test "freezes that get no phase neither spoil the others nor draw a boundary" {
  path = Conditions { ms: 30_000, delay_ms: 47.0, jitter_ms: 5.0 }
  slower = Conditions { ..path, delay_ms: 70.0 }
  call = recorded([path, freeze(3_000), path, freeze(2_000), path, slower], each(0..3))
  [first, second] = phases_with_stalls(call, 2) else panic("there are two routes")
  expect (second.start_ms - 95_000).abs() <= 40 and first.packets == second.start_ms / 20
  expect (first.delay_ms - 47).abs() < 0.3 and (first.jitter_ms - 5).abs() < 0.3
}

test "a skipped stall's losses can draw a boundary, and its delays count if there are no others" {
  quiet = Conditions { ms: 4_000 }
  lossy = Conditions { ..freeze(4_000), ms: 2_000, loss: 0.5, delay_ms: 2_040.0 }
  start = Conditions { ..freeze(4_000), ms: 2_000 }
  call = recorded([quiet, start, lossy, Conditions { ms: 20 }])
  [first, second] = phases_with_stalls(call, 2) else panic("the loss changes")
  expect first.delay_ms == 40 and first.lost_packets == 0 and second.start_ms >= 6_000
  expect second.delay_ms == 40 and second.jitter_ms == 0

  held = call.sent_during(4_000, 4_040)
  expect counted_delays_us(
    held,
    stalls.find(call, limits_of(max_phases: 2, outage_ms: 500).outage_rule, 500),
  ) == [4_040_000, 4_020_000]
}

test "each phase has its stall's longest wait, or else the delay of its packets outside stalls" {
  call = stalling(each(0..60))
  limits = limits_of(max_phases: each(2, 6, 30), outage_ms: each(20, 500), pause_ms: 300)
  found = stalls.find(call, limits.outage_rule, each(0, 30))
  fitted = Profile.new(call, limits, found) catch _ { return }
  for phase in fitted.phases {
    if found.first_where(
      stall => phase.start_ms <= stall.start_ms and phase.end_ms() == stall.end_ms
    ) is some(stall) and phase.stall_ms is some(hold_ms) {
      expect hold_ms == stall.hold_ms and phase.delay_ms.units == 1000 * stall.longest_wait_ms
      expect phase.jitter_ms == 0
      continue
    }

    expect phase.stall_ms is none
    own = call.sent_during(phase.start_ms, phase.end_ms()).filter(packet => not packet.is_lost())
    others =
      own.filter(packet => not found.any(stall => stall.start_ms <= packet.sent_ms < stall.end_ms))
    expect_delays_of(phase, if others.is_empty() { own } else { others })
  }
}

test "the phases that the warning asks for fit every stall, and one fewer doesn't" {
  call = stalling(each(0..100))
  limits = limits_of(max_phases: 1, outage_ms: each(20, 500), pause_ms: 300)
  found = stalls.find(call, limits.outage_rule, each(0, 30))
  needed = timeline.phases_for_all(call, limits, found)
  enough = Profile.new(call, Limits { ..limits, max_phases: needed }, found)
  expect enough.phases.count(phase => phase.stall_ms is not none) == found.size
  expect found.all(stall => enough.replays(stall))
  if needed == 1 { return }

  short = Profile.new(call, Limits { ..limits, max_phases: needed - 1 }, found) catch e {
    expect e.phases_needed == needed
    return
  }

  replayed = short.phases.count(phase => phase.stall_ms is not none)
  expect replayed < found.size and found.count(stall => short.replays(stall)) == replayed
}

test "a part is rejected only for outages that reach into it, and counts just its own packets" {
  whole = stalling(each(0..60))
  limits = limits_of(max_phases: each(1, 3), outage_ms: 20, pause_ms: 300)
  (first, last) = each((0, 1), (1, 2), (2, 5), (4, 5))
  (from_ms, to_ms) = (whole.duration_ms() * first / 5, whole.duration_ms() * last / 5)
  own = whole.packets.filter(packet => from_ms <= packet.sent_ms < to_ms)
  part = whole.part(from_ms, to_ms) else {
    expect own.is_empty()
    return
  }

  fitted = Profile.new(part.call, limits, stalls.find(part.call, limits.outage_rule, 30)) catch e {
    inside = outages.find(whole, limits.outage_rule)
      .count(outage => outage.start_ms < to_ms and from_ms < outage.end_ms)
    expect e.outage_count <= inside and 2 * inside + 1 > limits.max_phases
    return
  }

  expect fitted.phases.sum(phase => phase.packets) == own.size
  expect fitted.phases.sum(phase => phase.lost_packets) == own.count(packet => packet.is_lost())
}

type Order = lost_last | lost_first | shuffled

test "random loss stays scattered, however a table of frames is sorted" {
  set_time_limit(120s)
  (size, chance) = (each(2, 3, 10, 30), each(0.03, 0.1, 0.5, 0.8))
  var rng = random.new(size)
  var rows = List.filled_by(6_000, at => {
    sent_ms = at / size * 33
    (sent_ms, if rng.chance(chance) { none } else { some(sent_ms + 30 + rng.below(10)) })
  })

  match each(Order.all) {
    :lost_last => rows.sort_by(row => row.1 else Int.max_value())
    :lost_first => rows.sort_by(row => row.1 else -1)
    :shuffled => rng.shuffle(edit rows)
  }

  text = rows.map(((sent, received)) => "{sent},{received.map(ms => "{ms}") else ""}\n").join("")
  call = Recording.new(records.parse("sent_ms,received_ms\n{text}", records.Layout {}), 0, none)
  phases = Profile.new(call, limits_of(max_phases: 8, outage_ms: 2_000), found_stalls: []).phases
  expect phases.map(phase => phase.loss_kind) == [LossKind.scattered]
}
