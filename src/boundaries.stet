// Chooses where to cut a recording, so that each phase is as steady as it can be.
//
// A phase costs the surprise (the negative log-likelihood) of its packets under its own settings,
// plus a fixed price, so that noise doesn't buy a phase. Dynamic programming finds the cheapest
// cuts among some candidate ticks. In a short recording every tick is one. In a long one they start
// as a grid, and each round adds the ticks that would best improve on the last round's answer.
import ./runs { Runs }
import ./series { Series }

pub type CutCount = Int where it >= 0

// Each cell gets a candidate inside it too, so the search is exact up to twice this many ticks.
const grid_cells = 512

// Later rounds only nudge cuts, and each one reads the whole recording.
const max_rounds = 8

// In ms². Delays that differ by under a millisecond are as good as equal.
const variance_floor = 1.0

// Delays have long tails, and packets that are sent close together share a queue. So the delays
// count as far fewer independent samples than there are packets, or else every wiggle would buy a
// phase, and crowd out the changes in loss.
const max_samples_per_packet = 0.25
const samples_per_second = 4.0
const min_samples = 500.0

// What's weighed against what in one recording.
data Costs { series: read Series, runs: read Runs, delay_weight: F64, phase_price: F64 }

fn Costs.new(series: Series, runs: Runs) -> Costs {
  ticks = series.tick_count()
  samples = max(samples_per_second * F64(series.ms_of(ticks)) / 1000.0, min_samples)
  Costs {
    series,
    runs,
    delay_weight: min(samples / F64(series.summary(0, ticks).packets), max_samples_per_packet),
    // A longer recording has more places where noise can look like a change.
    phase_price: 2.0 + 1.5 * F64(ticks).ln(),
  }
}

// The cost of a phase made of the ticks in `from..to`.
fn Costs.of_phase(self, from: Int, to: Int) -> F64 {
  summary = @series.summary(from, to)
  if summary.delivered() == 0 { return @phase_price }

  variance = summary.delay_variance() else 0.0
  delay_cost = F64(summary.delays) / 2.0 * (1.0 + variance / variance_floor).ln()
  @phase_price + @delay_weight * delay_cost + @runs.cost(summary)
}

// The tick that best cuts `from..to` in two, if there's one inside it.
fn best_cut(costs: Costs, from: Int, to: Int) -> Int? {
  var best: Int? = none, lowest = F64.infinity()
  for tick in from + 1..to {
    cost = costs.of_phase(from, tick) + costs.of_phase(tick, to)
    if cost < lowest {
      best = tick
      lowest = cost
    }
  }

  best
}

fn merged(first: [Int], second: [Int]) -> List<Int> {
  var ticks = (first + second).sorted()
  ticks.dedup()
  ticks
}

// The best cut between each edge and the one that's `reach` edges later.
fn best_cuts_between(costs: Costs, edges: [Int], reach: Int) -> List<Int> {
  var cuts = List<Int>()
  for at in reach..edges.size {
    if best_cut(costs, edges[at - reach], edges[at]) is some(tick) { cuts.push(tick) }
  }

  cuts
}

// The cheapest way to reach a candidate with some number of cuts, and the candidate before it.
data Route { cost: F64, previous: Int }

// The cheapest choice of up to `max_cuts` candidates. The fixed edges are candidates too, and are
// always chosen, but they aren't counted or returned.
fn cheapest_cuts(costs: Costs, fixed: [Int], candidates: [Int], max_cuts: CutCount) -> List<Int> {
  claim result.size <= max_cuts

  fixed_set = Set.of(fixed)
  unreached = Route { cost: F64.infinity(), previous: 0 }

  // routes[candidate][cuts]. Each list stops at its cheapest route, since one that costs more and
  // also takes more cuts is never of use.
  var routes: List<List<Route>> = [[Route { cost: 0.0, previous: 0 }]], last_fixed = 0
  for end in 1..candidates.size {
    invariant every ways in routes { ways.size <= max_cuts + 1 }

    is_fixed = fixed_set.has(candidates[end])
    var here = List<Route>()
    for start in last_fixed..end {
      invariant here.size <= max_cuts + 1

      phase_cost = costs.of_phase(candidates[start], candidates[end])
      for earlier_cuts, route in routes[start] {
        cuts = earlier_cuts + Int(not is_fixed)
        if cuts > max_cuts { break }
        here.grow_to(cuts + 1, unreached)
        cost = route.cost + phase_cost
        if cost < here[cuts].cost { here[cuts] = Route { cost, previous: start } }
      }
    }

    if here.find_min_by(route => route.cost) is some(cheapest) { here.truncate(cheapest + 1) }
    routes.push(here)
    if is_fixed { last_fixed = end }
  }

  var chosen = List<Int>(), at = routes.size - 1, cuts_left: Size = routes[at].size - 1
  while at > 0 {
    previous = routes[at][cuts_left].previous
    if not fixed_set.has(candidates[at]) {
      chosen.push(candidates[at])
      cuts_left -= 1
    }

    at = previous
  }

  chosen.reversed()
}

// Whether the tick lies between two fixed edges, of which the first starts a whole phase.
fn divides_whole(fixed: [Int], whole: Set<Int>, tick: Int) -> Bool {
  edge = fixed[fixed.partition_point(each => each <= tick) - 1]
  edge < tick and whole.has(edge)
}

// Returns the milliseconds at which further phases should start, in order, given those at which one
// has to. Some of those may start a phase that has to stay whole.
pub fn choose(
  series: Series,
  runs: Runs,
  fixed_starts_ms: [Int],
  max_cuts: CutCount,
  whole_starts_ms: [Int],
) -> List<Int> {
  claim result.size <= max_cuts

  if max_cuts == 0 { return [] }
  costs = Costs.new(series, runs)
  ticks = series.tick_count()
  fixed = merged(fixed_starts_ms.map(ms => series.tick_at(ms)), [0, ticks])
  whole = Set.of(whole_starts_ms.map(ms => series.tick_at(ms)))
  grid = merged(fixed, List.filled_by(grid_cells, cell => cell * ticks / grid_cells))
  var candidates = merged(grid, best_cuts_between(costs, grid, 1)), cuts = List<Int>()
  for _ in 0..max_rounds {
    allowed = candidates.filter(tick => not divides_whole(fixed, whole, tick))
    cuts = cheapest_cuts(costs, fixed, allowed, max_cuts)
    edges = merged(fixed, cuts)
    new_cuts = best_cuts_between(costs, edges, 1)
    moved_cuts = best_cuts_between(costs, edges, 2)
    more = merged(candidates, new_cuts + moved_cuts)
    if more.size == candidates.size { break }
    candidates = more
  }

  cuts.map(tick => series.ms_of(tick))
}
