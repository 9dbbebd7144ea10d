import random

// A point for each second.
fn series(count: Int, delay_us: fn(Int) -> Int) -> List<Point> {
  List.filled_by(count, at => Point { time_us: F64(at) * 1e6, delay_us: F64(delay_us(at)) })
}

fn find(points: [Point]) -> List<Line> { joined(stretches(points), points) }

// Each line's first point, its number of points, and its slope in whole ppm.
fn outline(points: [Point]) -> List<(Int, Int, F64)> {
  find(points).map(line => (line.indexes[0], line.indexes.size, (line.slope * 1e6).round()))
}

test "a step starts a new line, which is parallel" {
  points = series(50, at => 7 * at + if at < 20 { 0 } else { 5_000 })
  expect outline(points) == [(0, 20, 7.0), (20, 30, 7.0)]

  found = find(points)
  expect found[0].is_parallel_to(found[1]) and not found[0].is_resumed()
  expect 4_999.0 < found[1].clearance_above(found[0]) < 5_000.0
  expect found[0].clearance_above(found[1]) < 0.0
}

test "stretches on one line are joined across what lies between them" {
  points = series(50, at => 7 * at + if 10 <= at < 40 { 500 * (at - 9) } else { 0 })
  found = find(points)
  expect found.map(line => (line.slope * 1e6).round()) == [7.0, 507.0]
  expect found[0].is_resumed() and not found[0].is_parallel_to(found[1])
}

test "a wild point is on no line" {
  points = series(50, at => if at == 25 { -3_000_000 } else { 7 * at })
  expect outline(points) == [(0, 49, 7.0)]
  expect not find(points)[0].is_resumed()
}

test "the stairs that rounding makes are one line, even beside a step" {
  expect outline(series(200, at => 50 * at / 1000 * 1000 + if at < 100 { 0 } else { 20_000 }))
    == [(0, 100, 48.0), (100, 100, 48.0)]
}

test "noise doesn't split a line" {
  var rng = random.new(each(0..10))
  found = find(series(200, at => 7 * at + rng.below(5_000)))
  expect found.size == 1
  expect (found[0].slope - 7e-6).abs() < 3.0 * found[0].slope_error
}

test "there's no line through too few points, or through one moment" {
  expect find(series(each(0..4), at => at)).is_empty()
  expect find(List.filled_by(9, at => Point { time_us: 5.0, delay_us: F64(at) })).is_empty()
}

test "no point is on two lines" (delays: List<i32>) {
  indexes = find(series(delays.size, at => Int(delays[at]))).flat_map(line => line.indexes)
  expect Set.of(indexes).size == indexes.size
}

test "a line through each stretch takes in the longest that fits, and not the first" {
  // In whole milliseconds, the short stretch in the middle could be on either end's line.
  points = series(200, at => if at < 12 or at >= 188 {
    0
  } else if 98 <= at < 102 {
    2_000
  } else {
    50_000 + 20_000 * (at % 2)
  })

  flat = stretches(points).filter(line => line.is_exact())
  expect flat.map(line => line.indexes.size) == [12, 4, 12]
  expect joined(flat, points)[0].indexes.size == 16

  first = through_each(flat, points)[0]
  expect first.indexes.size == 24 and first.is_exact() and first.is_resumed()
}
