// Makes up the kinds of queue, route and clock that the drift has to be measured through.
import random
import ./calls { Conditions }

pub fn quiet(ms: Int) -> List<Conditions> { [Conditions { ms }] }

// Each packet waits for a random time, with this mean.
pub fn with_waits(script: [Conditions], queue_ms: F64) -> List<Conditions> {
  script.map(part => Conditions { ..part, queue_ms })
}

// A queue that grows by 10 to 30 ms a second, and empties every 6 to 14 s.
pub fn congested(edit rng: random.Rng, ms: Int) -> List<Conditions> {
  var script = List<Conditions>(), left_ms = ms
  while left_ms > 0 {
    part_ms = min(left_ms, 6_000 + 20 * rng.below(401))
    script.push(Conditions { ms: part_ms, growth_ms: 10.0 + 20.0 * rng.float() })
    left_ms -= part_ms
  }

  script
}

pub type QuietPart = start | middle | end | both_ends | scattered

// A call that's quiet for a fifth of its length.
pub fn mostly_congested(edit rng: random.Rng, ms: Int, place: QuietPart) -> List<Conditions> {
  fifth = ms / 5
  match place {
    :start => quiet(fifth) + congested(edit rng, 4 * fifth)
    :end => congested(edit rng, 4 * fifth) + quiet(fifth)
    :middle => {
      before = 1_000 * rng.below(4 * fifth / 1_000)
      congested(edit rng, before) + quiet(fifth) + congested(edit rng, 4 * fifth - before)
    }
    :both_ends => {
      before = 1_000 * rng.below(fifth / 1_000)
      quiet(before) + congested(edit rng, 4 * fifth) + quiet(fifth - before)
    }
    :scattered => congested(edit rng, 4 * fifth).flat_map(part => quiet(part.ms / 4) + [part])
  }
}

pub type Congestion = emptying | never_empty | standing | creeping | draining | there_and_back

// The last three change the delay no faster than a clock could.
pub fn congestion(edit rng: random.Rng, ms: Int, kind: Congestion) -> List<Conditions> {
  growth_ms = 0.1 + 0.8 * rng.float()
  peak_ms = 40.0 + growth_ms * F64(ms) / 2_000.0
  match kind {
    :emptying => congested(edit rng, ms)
    :never_empty => congested(edit rng, ms).map(part => Conditions { ..part, delay_ms: 90.0 })
    :standing => [Conditions { ms, delay_ms: peak_ms }]
    :creeping => [Conditions { ms, growth_ms }]
    :draining => [Conditions { ms, delay_ms: peak_ms, growth_ms: -growth_ms / 2.0 }]
    :there_and_back => [
      Conditions { ms: ms / 2, growth_ms },
      Conditions { ms: ms / 2, delay_ms: peak_ms, growth_ms: -growth_ms },
    ]
  }
}

// Each packet is early or late by normal noise, with this standard deviation.
pub fn with_jitter(script: [Conditions], jitter_ms: F64) -> List<Conditions> {
  script.map(part => Conditions { ..part, jitter_ms })
}

// Five minutes, shared equally between routes with these delays.
pub fn routes(delays_ms: [Int]) -> List<Conditions> {
  delays_ms.map(delay_ms => Conditions { ms: 300_000 / delays_ms.size, delay_ms: F64(delay_ms) })
}

// A queue of 10 ms or more, which jumps to a new whole number of milliseconds at each step.
pub fn jumping(edit rng: random.Rng, ms: Int, step_ms: Int, top_ms: Int) -> List<Conditions> {
  List.filled_by(ms.ceil_div(step_ms), step => Conditions {
    ms: min(step_ms, ms - step * step_ms),
    delay_ms: 40.0 + F64(rng.between(10, top_ms)),
  })
}

// A clock's drift. A third of clocks are perfect. Without noise, that leaves a table of whole
// milliseconds.
pub fn random_ppm(edit rng: random.Rng) -> F64 {
  if rng.below(3) == 0 { 0.0 } else { F64(rng.between(-100, 100)) }
}
