// Finds the straight lines in a series of delays, whose points are in order of time.

// Costs are twice a negative log likelihood. A new stretch has to save more than noise would.
const stretch_cost = 25.0

// What it may cost to give two stretches one line, and one scatter. Delays have a long tail, so
// scatter varies by chance more than a line does.
const max_line_cost = 16.0
const max_scatter_cost = 40.0

// A point that's in no stretch costs as much as one in a stretch with this scatter.
const stray_scatter_us = 100_000.0

const min_stretch_points = 4

// What rounding to microseconds leaves, which is the least scatter that any line is given.
const finest_scatter_us = 0.3

// Chance seldom moves a slope or a height by this many standard errors.
const max_chance_errors = 3.0

// Chance seldom makes one line's scatter this many times another's.
const max_scatter_ratio = 3.0

// Many tables round their times to milliseconds, which turns a slope into stairs, and real clocks
// wander a little. So a whole series that's this close to a line isn't split.
const max_straight_scatter_us = 400.0

pub data Point { time_us: F64, delay_us: F64 }

// One or more stretches of the series that lie on the same line.
pub data Line {
  indexes: List<Int>,  // of its points, in order
  center: Point,
  slope: F64,
  slope_error: F64,      // the slope's standard error
  scatter_us: F64,       // the points' standard deviation about the line
  seen_scatter_us: F64,  // the same, without any that coarse rounding may have hidden
}

pub fn Line.height_of(self, point: Point) -> F64 {
  point.delay_us - @center.delay_us - @slope * (point.time_us - @center.time_us)
}

// Whether the two slopes differ by no more than chance allows.
pub fn Line.is_parallel_to(self, other: Line) -> Bool {
  (@slope - other.slope).abs() <= max_chance_errors * @slope_error.hypot(other.slope_error)
}

// How far below this line the other's center is, beyond what chance allows.
pub fn Line.clearance_above(self, other: Line) -> F64 {
  tilt_us = @slope_error * (other.center.time_us - @center.time_us)
  error_us = tilt_us.hypot(@center_error_us()).hypot(other.center_error_us())
  0.0 - @height_of(other.center) - max_chance_errors * error_us
}

// Whether the series leaves this line for a stretch, and comes back to it.
pub fn Line.is_resumed(self) -> Bool {
  @indexes[@indexes.size - 1] - @indexes[0] >= @indexes.size + min_stretch_points
}

// Whether its points have no noise, as far as whole microseconds can show.
pub fn Line.is_exact(self) -> Bool { @seen_scatter_us < 0.5 }

// Whether it could be an unbroken slope, whose only noise is from rounding to milliseconds.
pub fn Line.may_be_stairs(self) -> Bool {
  not @is_exact() and not @is_resumed() and @scatter_us <= max_straight_scatter_us
}

pub fn Line.is_rougher_than(self, other: Line) -> Bool {
  @seen_scatter_us > max_scatter_ratio * other.seen_scatter_us
}

// Unlike `is_rougher_than`, this allows for scatter that rounding may have hidden in the other.
pub fn Line.may_be_as_steady_as(self, other: Line) -> Bool {
  @scatter_us <= max_scatter_ratio * other.scatter_us
}

pub fn points_on(found: [Line]) -> Int { found.sum(line => line.indexes.size) }

fn Line.center_error_us(self) -> F64 { @scatter_us / F64(@indexes.size).sqrt() }
fn Line.squares(self) -> F64 { @scatter_us.powi(2) * F64(@indexes.size - 2) }
fn Line.cost(self) -> F64 { cost_of(@indexes.size, @scatter_us) }
fn cost_of(count: Int, scatter_us: F64) -> F64 { 2.0 * F64(count) * scatter_us.ln() }

// Sums of squares and products about the mean, which stay accurate far from zero.
type Sums {
  count: Int = 0,
  mean: Point = Point { time_us: 0.0, delay_us: 0.0 },
  time_squares: F64 = 0.0,
  delay_squares: F64 = 0.0,
  products: F64 = 0.0,
}

fn Sums.add(edit self, point: Point) {
  time_us = point.time_us - @mean.time_us
  delay_us = point.delay_us - @mean.delay_us
  @count += 1
  @mean.time_us += time_us / F64(@count)
  @mean.delay_us += delay_us / F64(@count)

  share = F64(@count - 1) / F64(@count)
  @time_squares += share * time_us * time_us
  @delay_squares += share * delay_us * delay_us
  @products += share * time_us * delay_us
}

// Returns none if the points are too few for a line, or all have one time.
fn Sums.scatter_us(self, rounding_us: F64) -> F64? {
  if @count < min_stretch_points or @time_squares == 0.0 { return none }
  variance = (@delay_squares - @products * @products / @time_squares) / F64(@count - 2)
  max(variance, rounding_us * rounding_us).sqrt()
}

// The scatter that rounding may have caused, or hidden: about 0.3 of the table's last digit.
fn rounding_scatter_us(points: [Point]) -> F64 {
  for digit_us in [1_000.0, 100.0, 10.0] {
    is_rounded = points.all(point => {
      digits = (point.delay_us - points[0].delay_us) / digit_us
      digits == digits.round()
    })

    if is_rounded { return 0.3 * digit_us }
  }

  finest_scatter_us
}

// Fits lines through some of a series' points, allowing for how the whole series was rounded.
data Fitter { points: [Point], rounding_us: F64 }

fn Fitter.new(points: [Point]) -> Fitter {
  Fitter { points, rounding_us: rounding_scatter_us(points) }
}

// Fits a line by least squares.
fn Fitter.fit(self, take indexes: List<Int>) -> Line? {
  var sums = Sums {}
  for at in indexes { sums.add(@points[at]) }
  scatter_us = try sums.scatter_us(@rounding_us)

  // Neighbors are often rounded alike, so more points don't average that error away.
  span_us = @points[indexes[indexes.size - 1]].time_us - @points[indexes[0]].time_us
  slope_error = (scatter_us / sums.time_squares.sqrt()).hypot(@rounding_us / span_us)
  slope = sums.products / sums.time_squares
  seen_scatter_us = try sums.scatter_us(finest_scatter_us)
  Line { indexes, center: sums.mean, slope, slope_error, scatter_us, seen_scatter_us }
}

// The line through the points of both, however badly it fits them.
fn Fitter.through_both(self, first: Line, second: Line) -> Line? {
  var indexes = first.indexes + second.indexes
  indexes.sort()
  @fit(indexes)
}

// The same line, if it fits them about as well as their own lines do.
fn Fitter.merged(self, first: Line, second: Line) -> Line? {
  both = try @through_both(first, second)
  count = both.indexes.size
  shared_cost = cost_of(count, ((first.squares() + second.squares()) / F64(count - 4)).sqrt())
  shares_line = both.cost() - shared_cost <= max_line_cost
  shares_scatter = shared_cost - first.cost() - second.cost() <= max_scatter_cost
  if shares_line and shares_scatter { both } else { none }
}

fn indexes_between(from: Int, to: Int) -> List<Int> { List.filled_by(to - from, at => from + at) }

// The cheapest way to split the points up to some end, and where its last stretch or stray starts.
data Split { cost: F64, from: Int }

// Splits the points into straight stretches, in order, and leaves out those that fit none.
pub fn stretches(points: [Point]) -> List<Line> {
  fitter = Fitter.new(points)
  whole = fitter.fit(indexes_between(0, points.size)) else return []
  if whole.scatter_us <= max_straight_scatter_us { return [whole] }

  var splits: List<Split> = [Split { cost: 0.0, from: 0 }]
  for last in 0..points.size {
    var best = Split { cost: splits[last].cost + cost_of(1, stray_scatter_us), from: last }
    var sums = Sums {}
    for from in reverse 0..=last {
      sums.add(points[from])
      scatter_us = sums.scatter_us(fitter.rounding_us) else continue
      cost = splits[from].cost + stretch_cost + cost_of(sums.count, scatter_us)
      if cost < best.cost { best = Split { cost, from } }
    }

    splits.push(best)
  }

  var found = List<Line>(), to = points.size
  while to > 0 {
    from = splits[to].from
    if fitter.fit(indexes_between(from, to)) is some(line) { found.push(line) }
    to = from
  }

  found.reversed()
}

// Adds the stretch to the latest line that it lies on, or else as a line of its own.
fn join(edit found: List<Line>, stretch: Line, fitter: Fitter) {
  for at in reverse 0..found.size {
    found[at] = fitter.merged(found[at], stretch) else continue
    return
  }

  found.push(stretch)
}

// Joins the stretches that lie on one line.
pub fn joined(parts: [Line], points: [Point]) -> List<Line> {
  fitter = Fitter.new(points)
  var found = List<Line>()
  for stretch in parts { join(edit found, stretch, fitter) }
  found
}

// A line from each stretch, through all the others that lie on it. The longest are tried first,
// since a short one fits many lines.
pub fn through_each(parts: [Line], points: [Point]) -> List<Line> {
  fitter = Fitter.new(points)
  longest_first = parts.sorted_by(stretch => -stretch.indexes.size)
  parts.map(start => {
    var line = start
    for stretch in longest_first {
      if stretch != start and fitter.merged(line, stretch) is some(both) { line = both }
    }

    line
  })
}

// A line through each two of the stretches, however badly it fits them.
pub fn through_pairs(parts: [Line], points: [Point]) -> List<Line> {
  fitter = Fitter.new(points)
  var found = List<Line>()
  for at, later in parts {
    found.append(parts[..at].filter_map(earlier => fitter.through_both(earlier, later)))
  }

  found
}
