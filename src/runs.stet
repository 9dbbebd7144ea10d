// The runs of lost packets in a recording, arranged so that the longer ones in any stretch of it
// can be counted without reading them.
import ./loss { Tally }
import ./recording { Packet }

// What comes before a run: the packets lost in its level's runs, and the runs of the next level.
data Mark { lost_before: Size, longer_before: Size }

// The first level has every run, and each next one has those of at least 2, 4, 8 ... packets. A
// level has a mark for each of its runs, and one for the recording's end.
pub type Runs {
  levels: List<List<Mark>>,
  // `loss.times_log` of every count of packets. Working it out would take most of a search's time.
  times_logs: List<F64>,
}

pub fn Runs.new(packets: [Packet]) -> Runs {
  var lengths = loss.run_lengths(packets)
  var levels = List<List<Mark>>(), next_shortest = 2
  while not lengths.is_empty() {
    var marks: List<Mark> = [Mark { lost_before: 0, longer_before: 0 }]
    for at, length in lengths {
      marks.push(Mark {
        lost_before: marks[at].lost_before + length,
        longer_before: marks[at].longer_before + Int(length >= next_shortest),
      })
    }

    levels.push(marks)
    lengths.retain(length => length >= next_shortest)
    next_shortest *= 2
  }

  Runs { levels, times_logs: List.filled_by(packets.size + 1, loss.times_log) }
}

// A stretch's share of the recording's runs and of its lost packets, which are both numbered from
// 0. Its edges may cut the first run and the last.
pub data Stretch { first_run: Size, runs: Size, first_lost: Size, lost: Size, delivered: Size }

// The least cost of the stretch's loss, as scattered loss, bursts or both. It's like `loss.fit`,
// but only tries powers of 2 for the shortest burst.
pub fn Runs.cost(self, stretch: Stretch) -> F64 {
  Stretch { first_run, runs, first_lost, lost, delivered } = stretch
  var lowest = Tally { delivered, scattered: lost }.cost_by(count => @times_logs[count])
  if runs == 0 { return lowest }

  // The runs in `from..to` are whole, and lie between the head and the tail.
  var from = first_run + 1, to = first_run + max(runs - 1, 1)
  head = min(@levels[0][from].lost_before - first_lost, lost)
  tail = max(first_lost + lost - @levels[0][to].lost_before, 0)
  var shortest = 1, last_bursts = 0
  for marks in @levels {
    (has_head, has_tail) = (Int(head >= shortest), Int(tail >= shortest))
    bursts = to - from + has_head + has_tail
    if bursts == 0 { break }
    if bursts != last_bursts {
      lost_in_bursts =
        marks[to].lost_before - marks[from].lost_before + has_head * head + has_tail * tail
      tally = Tally { delivered, scattered: lost - lost_in_bursts, bursts, lost_in_bursts }
      lowest = min(lowest, tally.cost_by(count => @times_logs[count]))
    }

    from = marks[from].longer_before
    to = marks[to].longer_before
    shortest *= 2
    last_bursts = bursts
  }

  lowest
}
