// A point for each second.
fn series(delays_us: [Int]) -> List<Point> {
  List.filled_by(delays_us.size, at => Point {
    time_us: F64(at) * 1e6,
    delay_us: F64(delays_us[at]),
  })
}

test "no point is below the lowest chord" (first: i16, second: i16, rest: List<i16>) {
  points = series((rest + [first, second]).map(us => Int(us)))
  (earlier, later) = lowest_chord(points) else panic("there are two times")
  expect heights_above(points, earlier, slope_between(earlier, later)).all(us => us > -1e-6)
}

test "points that crowd against their lower edge have the edge's slope" {
  waits_us = [40, 0, 300, 20, 90, 10, 30, 150, 0, 500]
  expect best_slope(series(List.filled_by(10, at => 10 * at + waits_us[at]))) == 10e-6
}

test "a ragged edge doesn't tilt the slope" {
  delays_us = List.filled_by(20, at => 10 * at - if at == 3 { 900 } else { 0 })
  expect best_slope(series(delays_us)) == 10e-6
}

test "one moment has no slope" {
  expect best_slope(List.filled_by(9, at => Point { time_us: 5.0, delay_us: F64(at) })) is none
}
