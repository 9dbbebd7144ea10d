// Measures how fast the receiver's clock gains on the sender's.
//
// A packet that met no queue shows the path's fixed delay plus the error between the clocks. So in
// quiet stretches the quickest packets lie on a line whose slope is the drift. A queue only lifts
// them above that line, and a change of route moves them to a parallel one. Congestion may take up
// most of a call, so no line is chosen just because most packets are on it.
import ./floors { Floor, min_quiet_share }
import ./lines { Line, Point }
import ./records { Record }
import ./shares { Share }
import ./slopes { Vote }
import ./units { Thousandths }

// Microseconds gained in each second. No clock stands still, or runs twice as fast as another.
pub type Ppm = Thousandths where -1_000_000 < it < 1_000_000

// Time daemons slew a clock by up to 500 ppm, and there are two clocks. A steeper slope is a queue.
const max_believable_ppm = 1_000.0

// Few clocks drift by more than this, so a steeper slope may well be a queue.
const max_usual_ppm = 200

const min_packets = 100

// A queue may be empty for only a packet or two, so these touch the line less closely.
const touch_us = 3_000.0

// Small changes of route can tilt the bottom line this far from the drift, over a whole call.
const max_tilt_us = 5.0 * touch_us

// How many packets may be wrongly timed, so that they seem quicker than the path allows.
const max_wild_times = 3

// How much of the call the delay may stay off the bottom line for, at a time.
const max_absence_share = Share { parts: 1, out_of: 4 }

// A queue jumps if it leaves this many levels, which are over this share of the steady stretches.
const min_levels = 4
const level_majority = Share { parts: 1, out_of: 2 }

// A level that's longer than this share of the quiet line may be a route.
const max_level_share = Share { parts: 1, out_of: 4 }

// A call is all routes if this many quiet, parallel stretches take up this share of it.
const min_routes = 4
const min_routes_share = Share { parts: 9, out_of: 10 }

// How much of the call has to have the slope of a line that isn't quiet.
const min_noisy_share = Share { parts: 3, out_of: 5 }

// A sawtooth has this many teeth, which are over this many times as steep as the line under them.
const min_teeth = 4
const tooth_steepness = 2.0

pub data Drift { ppm: Ppm, is_uncertain: Bool }

const unsettled = Drift { ppm: 0, is_uncertain: true }

pub fn estimate(rows: [Record]) -> Drift {
  packets = delivered(rows)
  if packets.size < min_packets { return unsettled }

  slope = measure(packets) else return unsettled
  if not is_believable(slope) { return unsettled }
  ppm = Thousandths.from_float(slope * 1e6, :half_even) else panic("a believable slope is small")
  Drift { ppm, is_uncertain: ppm.abs() > max_usual_ppm }
}

// Counts from the first delivered packet, so that floats keep their precision whatever the epoch.
fn delivered(rows: [Record]) -> List<Point> {
  first = rows.first_where(row => row.received_us is not none) else return []
  first_delay_us = (first.received_us else panic("it was delivered")) - first.sent_us
  rows.filter_map(row => row.received_us.map(received_us => Point {
    time_us: F64(row.sent_us - first.sent_us),
    delay_us: F64(received_us - row.sent_us - first_delay_us),
  }))
}

// Judges the slope as it would be reported, in thousandths of a ppm.
fn is_believable(slope: F64) -> Bool { (slope * 1e9).round().abs() <= max_believable_ppm * 1e3 }

// Returns none if no slope fits.
fn measure(packets: [Point]) -> F64? {
  floor = Floor.new(packets)
  span_us = floor.span_us()
  if line_under_levels(floor) is some(base) {
    slope = own_slope(base, floor.points_along(packets, base.slope))
    return beyond_noise(Line { ..base, slope }, span_us)
  }

  found = find_lines(floor)
  bottom = bottom_line(floor)
  guide = try choose_guide(found, bottom, floor)
  if guide == bottom { return beyond_noise(guide, span_us) }

  // A gentle queue that keeps filling and emptying slopes between its steps too, but gets nowhere.
  // Taking that slope away would tilt the whole call.
  if bottom is some(low) and is_gentle_sawtooth(found, floor) {
    if guide.slope.abs() > tooth_steepness * low.slope.abs() and is_tilted(guide, low, floor) {
      return beyond_noise(low, span_us)
    }
  }

  // A queue that fills or drains gently can hold most of a call, with quiet stretches below it.
  if quiet_line_below(guide, found, floor) is some(low) {
    if guide.slope.abs() > low.slope.abs() and is_tilted(guide, low, floor) {
      return beyond_noise(low, span_us)
    }
  }

  slope = pooled_slope(guide, found, bottom, floor, packets)
  beyond_noise(Line { ..guide, slope }, span_us)
}

// The line's slope, if it adds up to more than the line's noise, and otherwise 0.
fn beyond_noise(line: Line, span_us: F64) -> F64 {
  if line.slope.abs() * span_us > line.scatter_us { line.slope } else { 0.0 }
}

// A queue that jumps between levels leaves short stretches that are parallel to the quiet line, and
// above it. By chance some of them line up, or merge into a slope, so only that line is trusted.
fn line_under_levels(floor: Floor) -> Line? {
  quiet = floor.stretches.filter(line => is_believable(line.slope) and floor.is_quiet(line))
  base = try lines.through_each(quiet, floor.points)
    .filter(line => is_believable(line.slope) and floor.is_quiet(line))
    .filter(line => floor.is_lowest(line, floor.stretches))
    .max_by(line => line.indexes.size)

  // Chance doesn't line stretches up to the microsecond.
  if base.is_exact() and base.is_resumed() { return base }

  others = quiet.filter(line => {
    not base.indexes.has(line.indexes[0]) and line.may_be_as_steady_as(base)
  })

  levels = others.count(line => {
    line.is_parallel_to(base) and line.indexes.size <= max_level_share.within(base.indexes.size)
  })

  if levels >= min_levels and levels > level_majority.within(others.size) { base } else { none }
}

fn find_lines(floor: Floor) -> List<Line> {
  if is_all_routes(floor) { floor.stretches } else { lines.joined(floor.stretches, floor.points) }
}

// Where nearly all of the call is quiet at several levels, those are routes. Two of them may lie on
// one line by chance, and joining them would take the difference between them for drift.
fn is_all_routes(floor: Floor) -> Bool {
  quiet = floor.stretches.filter(line => floor.is_quiet(line))
  longest = quiet.find_max_by(line => line.indexes.size) else return false
  parallel = quiet.filter(line => line.is_parallel_to(quiet[longest]))
  parallel.size >= min_routes and floor.is_covered_by(parallel, min_routes_share)
}

// A line under all the points but a few wild ones, which the delay comes back to in every quarter
// of the call. That shows drift even where a queue empties only for a moment.
fn bottom_line(floor: Floor) -> Line? {
  var points = copy floor.points
  for _ in 0..=max_wild_times {
    (earlier, later) = try slopes.lowest_chord(points)
    slope = slopes.slope_between(earlier, later)
    heights = slopes.heights_above(floor.points, earlier, slope)
    if is_believable(slope) and is_bottom(heights) {
      indexes = List.filled_by(heights.size, at => at).filter(at => is_touching(heights[at]))
      scatter_us = indexes.map(at => heights[at].abs()).sorted_by(us => us)[indexes.size / 2]
      return Line {
        indexes,
        center: earlier,
        slope,
        slope_error: touch_us / 2.0 / floor.span_us(),
        scatter_us,
        seen_scatter_us: scatter_us,
      }
    }

    points.retain(point => point != earlier and point != later)
  }

  none
}

fn is_touching(height_us: F64) -> Bool { height_us.abs() <= touch_us }

fn is_bottom(heights: [F64]) -> Bool {
  heights.count(us => us < -touch_us) <= max_wild_times
    and heights.split_where(is_touching)
      .all(absence => absence.size <= max_absence_share.within(heights.size))
}

// Whether enough of the call has this line's slope for it not to be a passing feature of a queue.
fn is_supported(line: Line, found: [Line], floor: Floor) -> Bool {
  parallel = found.filter(other => other.is_parallel_to(line))
  if not floor.is_quiet(line) { return floor.is_covered_by(parallel, min_noisy_share) }

  if line.is_resumed() and floor.is_lowest(line, found) { return true }
  floor.is_covered_by(parallel.filter(other => floor.is_quiet(other)), min_quiet_share)
}

// Chooses the line whose slope is taken for drift: a quiet one with nothing below it, or else the
// most exact.
fn choose_guide(found: [Line], bottom: Line?, floor: Floor) -> Line? {
  var candidates = found.filter(line => {
    is_believable(line.slope) and is_supported(line, found, floor)
  })

  // A queue that fills gently makes a line too, but the delay doesn't come back to that one.
  // Failing that sign, the gentler slope is the likelier one for a clock.
  lowest = candidates.filter(line => floor.is_quiet(line) and floor.is_lowest(line, found))
  if not lowest.is_empty() {
    return lowest.min_by(line => (not is_returned_to(line, lowest), line.slope.abs()))
  }

  if bottom is some(low) and not is_staircase(low, candidates, floor) { candidates.push(low) }
  candidates.min_by(line => line.slope_error)
}

// Whether the delay comes back to this line. One that's much rougher than a longer rival only
// passes near a few levels of a queue.
fn is_returned_to(line: Line, rivals: [Line]) -> Bool {
  line.is_resumed() and not rivals.any(rival => {
    rival.indexes.size > line.indexes.size and line.is_rougher_than(rival)
  })
}

// Whether the bottom line only touches the corners of noisy routes, whose own slope is gentler. A
// line with more scatter than a touch runs through congestion.
fn is_staircase(bottom: Line, supported: [Line], floor: Floor) -> Bool {
  supported.any(line => {
    not floor.is_quiet(line)
      and line.scatter_us <= touch_us
      and line.slope.abs() < bottom.slope.abs()
      and is_tilted(line, bottom, floor)
  })
}

// A quiet line through two separate stretches that slope otherwise than the guide, with nothing
// below them. Noise or a small change of route may have kept them from being joined.
fn quiet_line_below(guide: Line, found: [Line], floor: Floor) -> Line? {
  if floor.is_lowest(guide, found) { return none }

  others = floor.stretches.filter(line => not line.is_parallel_to(guide))
  lines.through_pairs(others, floor.points)
    .filter(line => line.is_resumed() and floor.is_quiet(line) and floor.is_lowest(line, found))
    .min_by(line => line.slope_error)
}

fn is_tilted(line: Line, bottom: Line, floor: Floor) -> Bool {
  (line.slope - bottom.slope).abs() * floor.span_us() > max_tilt_us
}

// Whether the call has many separate lines, each no steeper than drift could be. Jitter hides some
// of them, so they only have to hold as much of it as would support a slope.
fn is_gentle_sawtooth(found: [Line], floor: Floor) -> Bool {
  teeth = found.filter(line => floor.is_quiet(line) and is_believable(line.slope))
  teeth.size >= min_teeth and floor.is_covered_by(teeth, min_quiet_share)
}

// The lines that are parallel to the guide. If it and a long one are exact, any with scatter has
// steps in it. Those are a queue's, unless they could be the stairs that rounding makes, and hold
// as much of the call as the exact lines do.
fn voters(guide: Line, found: [Line], floor: Floor) -> List<Line> {
  parallel = found.filter(line => line.is_parallel_to(guide))
  exact = parallel.filter(line => line.is_exact())
  if not guide.is_exact() or not exact.any(line => floor.is_covered_by([line], min_quiet_share)) {
    return parallel
  }

  stairs = parallel.filter(line => line.may_be_stairs())
  if lines.points_on(exact) > lines.points_on(stairs) { exact } else { parallel }
}

fn own_slope(line: Line, points: [Point]) -> F64 {
  slopes.best_slope(line.indexes.map(at => points[at])) else line.slope
}

// Averages the slopes of the lines that are parallel to the guide, by how exact each is.
fn pooled_slope(guide: Line, found: [Line], bottom: Line?, floor: Floor, packets: [Point]) -> F64 {
  points = floor.points_along(packets, guide.slope)
  var votes = voters(guide, found, floor)
    .map(line => Vote { slope: own_slope(line, points), weight: line.slope_error.powi(-2) })

  if bottom is some(low) and low.is_parallel_to(guide) {
    votes.push(Vote { slope: low.slope, weight: low.slope_error.powi(-2) })
  }

  votes.sum(vote => vote.slope * vote.weight) / votes.sum(vote => vote.weight)
}
