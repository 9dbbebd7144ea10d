import random
import ./calls { Step, pictured, stepped }
import ./series { Series }

// Every way to explain the packets in which the shortest burst may be a power of 2.
fn plain_loss_cost(packets: [Packet]) -> F64 {
  lengths = packets.split_where(packet => not packet.is_lost()).map(run => run.size)
  var lowest = F64.infinity()
  for power in 0..16 {
    bursts = lengths.filter(length => length >= 1 << power)
    tally = Tally {
      delivered: packets.size - lengths.sum(),
      scattered: lengths.sum() - bursts.sum(),
      bursts: bursts.size,
      lost_in_bursts: bursts.sum(),
    }

    lowest = min(lowest, tally.cost())
  }

  lowest
}

test "the cost of a stretch's loss agrees with its own runs, even those that its edges cut" {
  var rng = random.new(each(0..30))
  call = stepped(
    List
      .filled_by(12, at => {
        length = if at % 2 == 0 { 1 + rng.below(40) } else { [1, 1, 2, 3, 4, 9, 33][rng.below(7)] }
        List.filled_by(length, _ => Step {
          gap_ms: rng.below(2),
          delay_ms: 9,
          is_lost: at % 2 == 1,
        })
      })
      .flat_map(run => run)[rng.below(12)..]
  )

  series = Series.new(call, left_out: [])
  runs = Runs.new(call.packets)
  for to in 1..=series.tick_count() {
    for from in 0..to {
      packets = call.sent_during(series.ms_of(from), series.ms_of(to))
      expect runs.cost(series.summary(from, to)) == plain_loss_cost(packets)
    }
  }
}

test "unlike a phase's own fit, the cost lets single losses be bursts beside one longer run" {
  call = pictured([1, 10, 1, 1, 1].map(run => "x".repeat(run).pad_end(600, '.')).join(""))
  series = Series.new(call, left_out: [])
  cost = Runs.new(call.packets).cost(series.summary(0, series.tick_count()))
  expect cost == Tally { delivered: 2_986, bursts: 5, lost_in_bursts: 14 }.cost()
  expect cost < loss.fit(call.packets).cost()
}
