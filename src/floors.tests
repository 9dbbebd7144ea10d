import random

// Five minutes, with a packet every 20 ms.
fn packets(seed: Int, jitter_us: F64, wait_us: F64) -> List<Point> {
  var rng = random.new(seed)
  List.filled_by(15_000, at => Point {
    time_us: F64(at) * 20_000.0,
    delay_us: jitter_us * rng.normal() - wait_us * (1.0 - rng.float()).ln(),
  })
}

test "where the lower edge is firm, the floor is the quickest packets" {
  (jitter_us, wait_us) = each((0.0, 0.0), (0.0, 3_000.0), (0.0, 80_000.0), (1_000.0, 3_000.0))
  call = packets(each(0..3), jitter_us, wait_us)
  floor = Floor.new(call)
  expect floor.points == call.chunks(75).filter_map(window => window.min_by(each => each.delay_us))
  expect floor.quiet_scatter_us() == 1_000.0
}

test "where it's ragged, the floor is steadier than they are, and is still quiet" {
  jitter_us = each(2_000.0, 5_000.0, 20_000.0)
  floor = Floor.new(packets(each(0..3), jitter_us, 0.0))
  expect floor.stretches.size == 1

  // The quickest of 75 would scatter by 0.44 of the jitter.
  expect floor.stretches[0].scatter_us < min(0.2 * jitter_us, floor.quiet_scatter_us())
}

test "the quickest are averaged apart from the slope" {
  window = [(0.0, 9.0), (2.0, 3.0), (4.0, 2.0), (6.0, 5.0), (8.0, 6.0)].map(
    ((time_us, delay_us)) => Point { time_us, delay_us }
  )
  expect mean_of_quickest(window, 2, 0.0) == Point { time_us: 3.0, delay_us: 2.5 }
  expect mean_of_quickest(window, 2, 2.0) == Point { time_us: 7.0, delay_us: 5.5 }
}

// One call's measure varies by about 4%.
test "jitter is measured apart from slopes and steps" {
  tooth_us = each(0.0, 140_000.0)
  measures = List.filled_by(20, seed => {
    jitter_us(packets(seed, 3_000.0, 0.0).map(point => {
      teeth = point.time_us / 7e6
      Point { ..point, delay_us: point.delay_us + tooth_us * (teeth - teeth.floor()) }
    }))
  })

  expect 2_900.0 < measures.sum() / 20.0 < 3_100.0
}
