// Tells scattered loss from bursts, by the Gilbert-Elliott model. The link is either in a burst,
// which loses every packet, or outside one, where each packet has the same small chance of loss.
import ./recording { Packet }

// What each further setting has to save in surprise. Chance does that about once in 400 times.
const evidence_needed = 4.0

// With no more runs of two or more than this, nothing shows that a burst may end after one packet.
const max_few_runs = 2

// One way to explain some packets' fates.
pub data Tally { delivered: Size, scattered: Size = 0, bursts: Size = 0, lost_in_bursts: Size = 0 }

pub fn Tally.lost(self) -> Int { @scattered + @lost_in_bursts }
pub fn Tally.outside_bursts(self) -> Int { @delivered + @scattered }

// With enough packets, even the slightest clumping is beyond chance. But runs aren't bursts unless
// they average 1.5 packets, and a loss is likelier in one than outside it.
pub fn Tally.has_true_bursts(self) -> Bool {
  2 * @lost_in_bursts >= 3 * @bursts
    and @bursts * @lost_in_bursts < (@lost_in_bursts - @bursts) * @outside_bursts()
}

// All that a cost needs to know of a count.
pub fn times_log(count: Int) -> F64 {
  if count == 0 { 0.0 } else { F64(count) * F64(count).ln() }
}

// The negative log-likelihood of so many hits, in so many tries at the likeliest rate.
fn surprise(hits: Int, tries: Int, times_log_of: fn(Int) -> F64) -> F64 {
  times_log_of(tries) - times_log_of(hits) - times_log_of(tries - hits)
}

// How badly this explains the packets, in nats.
pub fn Tally.cost(self) -> F64 { @cost_by(times_log) }

// The same, for a caller that can look up `times_log`.
pub fn Tally.cost_by(self, times_log_of: fn(Int) -> F64) -> F64 {
  if @bursts > 0 and not @has_true_bursts() { return F64.infinity() }

  scattered_cost = surprise(@scattered, @outside_bursts(), times_log_of)
  if @bursts == 0 { return scattered_cost }

  burst_cost = surprise(@bursts, @outside_bursts(), times_log_of)
    + surprise(@bursts, @lost_in_bursts, times_log_of)
    + evidence_needed
  if @scattered == 0 { burst_cost } else { burst_cost + scattered_cost + evidence_needed }
}

// How many runs of two or more lost packets there are.
pub spec fn longer_runs(packets: [Packet]) -> Int {
  range_list(1, packets.size).count(at => {
    packets[at].is_lost()
      and packets[at - 1].is_lost()
      and (at == 1 or not packets[at - 2].is_lost())
  })
}

// The lengths of the runs of lost packets.
pub fn run_lengths(packets: [Packet]) -> List<Size> {
  claim result.count(length => length >= 2) == longer_runs(packets)
  claim result.sum() == packets.count(packet => packet.is_lost())
  claim result.size <= packets.size - result.sum() + 1

  var runs = List<Size>(), length = 0
  for at, packet in packets {
    invariant length >= 0 and runs.sum() + length == packets[..at].count(each => each.is_lost())
    invariant runs.size + runs.sum() + length <= at
    invariant (length >= 1) == (at >= 1 and packets[at - 1].is_lost())
    invariant (length >= 2) == (at >= 2 and packets[at - 1].is_lost() and packets[at - 2].is_lost())
    invariant runs.count(run => run >= 2) + Int(length >= 2) == longer_runs(packets[..at])

    if packet.is_lost() {
      length += 1
    } else if length > 0 {
      runs.push(length)
      length = 0
    }
  }

  if length > 0 { runs.push(length) }
  runs
}

// Runs up to some length are scattered loss, and longer ones are bursts. This tries every length.
pub fn fit(packets: [Packet]) -> Tally {
  claim result.lost() == packets.count(packet => packet.is_lost())
  claim result.delivered + result.lost() == packets.size
  claim if result.bursts == 0 { result.lost_in_bursts == 0 } else { result.has_true_bursts() }
  claim if result.delivered == 0 { result.bursts == 0 }
  claim if longer_runs(packets) <= 2 { result.bursts <= longer_runs(packets) }

  runs = run_lengths(packets).sorted()
  lost = runs.sum()
  delivered = packets.size - lost
  shortest_burst = if runs.count(length => length >= 2) <= max_few_runs { 2 } else { 1 }
  var best = Tally { delivered, scattered: lost }, scattered = 0
  for at, length in runs {
    invariant shortest_burst == 1 or best.bursts <= runs.count(run => run >= 2)

    if length >= shortest_burst and (at == 0 or length > runs[at - 1]) {
      prove length < 2 or runs[at..].count(run => run >= 2) == runs.size - at
      tally = Tally {
        delivered,
        scattered,
        bursts: runs.size - at,
        lost_in_bursts: lost - scattered,
      }

      if tally.cost() < best.cost() { best = tally }
    }

    scattered += length
  }

  best
}

// The index of each burst's first packet. The bursts are the longest runs, as many as `fit` counts.
pub fn burst_starts(packets: [Packet]) -> List<Int> {
  shortest = run_lengths(packets).sorted().last_items(fit(packets).bursts).min() else return []
  var starts = List<Int>(), length = 0
  for at, packet in packets {
    length = if packet.is_lost() { length + 1 } else { 0 }
    if length == shortest { starts.push(at + 1 - length) }
  }

  starts
}
