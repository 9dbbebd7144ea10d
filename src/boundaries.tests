import random
import ./calls { Conditions, Step, recorded, stepped }

fn cuts_of(
  script: [Conditions],
  max_cuts: CutCount,
  seed: Int = 1,
  interval_ms: Int = 20,
) -> List<Int> {
  call = recorded(script, seed, interval_ms)
  choose(Series.new(call, left_out: []), Runs.new(call.packets), [0], max_cuts, whole_starts_ms: [])
}

fn are_near(cuts: [Int], expected: [Int], slack_ms: Int) -> Bool {
  cuts.size == expected.size
    and List
      .filled_by(cuts.size, at => (cuts[at] - expected[at]).abs())
      .all(error => error <= slack_ms)
}

test "a steady call isn't cut, however noisy it is" {
  conditions = each(
    Conditions { ms: 60_000 },
    Conditions { ms: 60_000, delay_ms: 90.0, jitter_ms: 15.0 },
    Conditions { ms: 60_000, queue_ms: 30.0, loss: 0.05 },
    Conditions { ms: 60_000, queue_ms: 5.0, burst_start: 0.01, burst_end: 0.2 },
  )

  expect cuts_of([conditions], 7, each(0..3)) == []
}

test "with too few phases, the largest changes get them" {
  script = [
    Conditions { ms: 10_020, delay_ms: 40.0, jitter_ms: 1.0 },
    Conditions { ms: 10_020, delay_ms: 50.0, jitter_ms: 1.0 },
    Conditions { ms: 10_020, delay_ms: 200.0, jitter_ms: 1.0 },
  ]

  expect cuts_of(script, 0) == []
  expect cuts_of(script, 1) == [20_040]
  expect cuts_of(script, each(2, Int.max_value())) == [10_020, 20_040]
}

test "a change of jitter, of loss or of burstiness alone is found" {
  (before, after, slack_ms) = each(
    (Conditions { ms: 60_000, jitter_ms: 2.0 }, Conditions { ms: 60_000, jitter_ms: 8.0 }, 200),
    (Conditions { ms: 60_000 }, Conditions { ms: 60_000, loss: 0.05 }, 2_000),
    (
      Conditions { ms: 60_000, loss: 0.1 },
      Conditions { ms: 60_000, burst_start: 0.011, burst_end: 0.1 },
      2_000,
    ),
  )

  expect are_near(cuts_of([before, after], 7, each(0..3)), [60_000], slack_ms)
}

test "a wandering delay doesn't crowd out a time of bursts" {
  var rng = random.new(each(0..3)), wander_ms = 0.0
  script = List.filled_by(1_200, tenth => {
    wander_ms = 0.7 * wander_ms + 5.0 * rng.normal()
    Conditions {
      ms: 100,
      delay_ms: 60.0 + wander_ms,
      queue_ms: 3.0,
      burst_start: if 800 <= tenth < 900 { 0.015 } else { 0.0 },
      burst_end: 0.15,
    }
  })

  expect are_near(cuts_of(script, 2, interval_ms: 5), [80_000, 90_000], 1_000)
}

test "a long recording is cut to the millisecond, even around a spike within one cell of the grid" {
  script = [
    Conditions { ms: 33_333, jitter_ms: 2.0 },
    Conditions { ms: 41, delay_ms: 300.0, jitter_ms: 2.0 },
    Conditions { ms: 20_007, jitter_ms: 2.0 },
    Conditions { ms: 30_000, delay_ms: 70.0, jitter_ms: 2.0 },
  ]

  expect cuts_of(script, 3, interval_ms: 1) == [33_333, 33_374, 53_381]
}

fn total_cost(costs: Costs, edges: [Int]) -> F64 {
  List.filled_by(edges.size - 1, at => costs.of_phase(edges[at], edges[at + 1])).sum()
}

type FewSteps = List<Step> where 1 <= it.size <= 8
type FewCuts = Int where 0 <= it <= 4

test "no other choice of cuts is cheaper" (steps: FewSteps, fixed_at: u8, max_cuts: FewCuts) {
  // Many packets in each tick make cuts worth their price.
  call = stepped(steps.flat_map(step => [step] + List.filled(15, Step { ..step, gap_ms: 0 })))
  (series, runs) = (Series.new(call, left_out: []), Runs.new(call.packets))
  costs = Costs.new(series, runs)
  ticks = series.tick_count()
  fixed = [0, Int(fixed_at) % ticks, ticks]
  cuts = choose(series, runs, [0, series.ms_of(fixed[1])], max_cuts, whole_starts_ms: [])
    .map(ms => series.tick_at(ms))
  cost = total_cost(costs, merged(fixed, cuts))
  for choice in 0..1 << ticks {
    other = List.filled_by(ticks, tick => tick).filter(tick => ((choice >> tick) & 1) == 1)
    if other.size <= max_cuts {
      expect cost <= total_cost(costs, merged(fixed, other)) + 1e-9
    }
  }
}

test "on a long and busy recording, the grid comes within 1% of trying every tick" {
  script = List.filled_by(30, at => Conditions {
    ms: 300 + at * 977 % 3_000,
    delay_ms: F64(30 + at * 53 % 90),
    queue_ms: F64(1 + at % 7),
    loss: 0.05 * F64(at % 3),
  })

  call = recorded(script, each(0..2))
  (series, runs) = (Series.new(call, left_out: []), Runs.new(call.packets))
  costs = Costs.new(series, runs)
  fixed = [0, series.tick_count()]
  max_cuts = each(3, 12)
  best =
    cheapest_cuts(costs, fixed, List.filled_by(series.tick_count() + 1, tick => tick), max_cuts)
  found = choose(series, runs, [0], max_cuts, whole_starts_ms: []).map(ms => series.tick_at(ms))
  expect total_cost(costs, merged(fixed, found)) <= 1.01 * total_cost(costs, merged(fixed, best))
}

// Scattered loss, with long bursts at random times. None is within a second of either end.
fn with_long_bursts(edit rng: random.Rng, around: Conditions, count: Int) -> List<Conditions> {
  share_ms = around.ms / count
  List
    .filled_by(count, _ => {
      (before_ms, burst_ms) = (4 * rng.between(250, share_ms / 4 - 400), 4 * rng.between(25, 120))
      [
        Conditions { ..around, ms: before_ms },
        Conditions { ms: burst_ms, loss: 1.0 },
        Conditions { ..around, ms: share_ms - before_ms - burst_ms },
      ]
    })
    .flat_map(parts => parts)
}

test "a change of delay gets its boundaries, whatever loss goes on all through the call" {
  set_time_limit(120s)
  (loss, change_ms) = (each(0.0, 0.005, 0.02, 0.1, 0.3), each(10.0, 30.0, 100.0))
  (interval_ms, bursts, max_cuts) = each((1, 1, 2), (1, 3, 7), (4, 2, 2))
  var rng = random.stream(bursts, interval_ms)
  script = [0.0, change_ms, 0.0].flat_map(extra_ms => {
    around = Conditions { ms: 24_000, delay_ms: 30.0 + extra_ms, queue_ms: 3.0, loss }
    with_long_bursts(edit rng, around, bursts)
  })

  cuts = cuts_of(script, max_cuts, bursts, interval_ms)
  changes = [24_000, 48_000]
  expect changes.all(change => cuts.any(cut => (cut - change).abs() <= 100))

  // Any cuts to spare aren't spent on the bursts.
  expect cuts.all(cut => changes.any(change => (cut - change).abs() <= 100))
}

test "so it does where the scattered loss and the bursts differ from one delay to the next" {
  set_time_limit(120s)
  seed = each(0..6)
  var rng = random.new(seed)
  path = Conditions { ms: 24_000, queue_ms: 3.0 }
  script = with_long_bursts(edit rng, Conditions { ..path, loss: 0.2 }, 2)
    + with_long_bursts(edit rng, Conditions { ..path, loss: 0.2, delay_ms: 60.0 }, 2)
    + [Conditions { ..path, loss: 0.01, burst_start: 0.02, burst_end: 0.2 }]
  expect are_near(cuts_of(script, 2, seed, interval_ms: 1), [24_000, 48_000], 100)
}
