// The runs of lost packets in a recording, arranged so that the longer ones in any stretch of it
// can be counted without reading them. Only the search for boundaries needs these.
import ./loss { Tally }
import ./recording { Packet }
import ./series { Summary }

// What comes before a run: the packets lost in its level's runs, and the runs of the next level.
data Mark { lost_before: Size, longer_before: Size }

// The runs of at least `shortest` packets. There's a mark for each, and one for the recording's
// end.
data Level { shortest: Size, marks: List<Mark> }

pub type Runs {
  levels: List<Level>,      // every run, and then those of at least 2, 4, 8 ... packets
  run_of_loss: List<Size>,  // for each lost packet, its run's place in the first level
  // `loss.times_log` of every count of packets. Working it out would take most of a search's time.
  times_logs: List<F64>,
}

pub fn Runs.new(packets: [Packet]) -> Runs {
  var lengths = loss.run_lengths(packets), run_of_loss = List<Size>()
  for run, length in lengths { run_of_loss.grow_by(length, run) }

  var levels = List<Level>(), shortest = 1
  while not lengths.is_empty() {
    var marks: List<Mark> = [Mark { lost_before: 0, longer_before: 0 }]
    for at, length in lengths {
      marks.push(Mark {
        lost_before: marks[at].lost_before + length,
        longer_before: marks[at].longer_before + Int(length >= 2 * shortest),
      })
    }

    levels.push(Level { shortest, marks })
    shortest *= 2
    lengths.retain(length => length >= shortest)
  }

  Runs { levels, run_of_loss, times_logs: List.filled_by(packets.size + 1, loss.times_log) }
}

// A stretch's runs in one level. Those in `from..to` are whole. Its edges may cut the first run and
// the last, so those two are kept apart, as the lengths that they have inside it.
data Selection { from: Size, to: Size, edge_lengths: [Size; 2] }

// Selects from the first level. The stretch has to have lost a packet.
fn Runs.select(self, stretch: Summary) -> Selection {
  (start, end) = (stretch.lost_before, stretch.lost_before + stretch.lost)
  (first, last) = (@run_of_loss[start], @run_of_loss[end - 1])
  if first == last {
    return Selection { from: first, to: first, edge_lengths: [stretch.lost, 0] }
  }

  marks = @levels[0].marks
  edge_lengths: [Size; 2] = [marks[first + 1].lost_before - start, end - marks[last].lost_before]
  Selection { from: first + 1, to: last, edge_lengths }
}

// The same stretch's runs in the next level.
fn Level.narrow(self, runs: Selection) -> Selection {
  Selection { ..runs, from: @marks[runs.from].longer_before, to: @marks[runs.to].longer_before }
}

// How many of the stretch's runs are long enough for this level.
fn Level.count(self, runs: Selection) -> Int {
  runs.to - runs.from + runs.edge_lengths.count(length => length >= @shortest)
}

// How many packets those runs lost.
fn Level.lost_in(self, runs: Selection) -> Int {
  at_edges = runs.edge_lengths.sum(length => if length >= @shortest { length } else { 0 })
  @marks[runs.to].lost_before - @marks[runs.from].lost_before + at_edges
}

// How badly the best pattern explains the stretch's loss, in nats, be it scattered, bursts or both.
// It differs from `loss.fit` in two ways. It only tries powers of 2 for the shortest burst. And it
// lets single losses be bursts even among at most two longer runs, where `loss.fit` doesn't.
pub fn Runs.cost(self, stretch: Summary) -> F64 {
  (delivered, lost) = (stretch.delivered(), stretch.lost)
  var lowest = Tally { delivered, scattered: lost }.cost_by(count => @times_logs[count])
  if lost == 0 { return lowest }

  // Each level's runs are tried as the bursts, unless they're the same as the last level's.
  var runs = @select(stretch), last_bursts = 0
  for level in @levels {
    bursts = level.count(runs)
    if bursts == 0 { break }
    if bursts != last_bursts {
      lost_in_bursts = level.lost_in(runs)
      tally = Tally { delivered, scattered: lost - lost_in_bursts, bursts, lost_in_bursts }
      lowest = min(lowest, tally.cost_by(count => @times_logs[count]))
    }

    runs = level.narrow(runs)
    last_bursts = bursts
  }

  lowest
}
