// Measures how fast the receiver's clock gains on the sender's.
//
// A packet that met no queue shows the path's fixed delay plus the error between the clocks. So in
// quiet stretches the quickest packets lie on a line whose slope is the drift. A queue only lifts
// them above that line, and a change of route moves them to a parallel one. Congestion may take up
// most of a call, so no line is chosen just because most packets are on it.
import ./floors { Floor, min_quiet_share }
import ./levels
import ./lines { Line, Point }
import ./records { Record }
import ./shares { Share }
import ./slopes { Vote, is_believable }
import ./surveys { Survey, touch_us }
import ./units { Thousandths }

// Microseconds gained in each second. No clock stands still, or runs twice as fast as another.
pub type Ppm = Thousandths where -1_000_000 < it < 1_000_000

// Few clocks drift by more than this, so a steeper slope may well be a queue.
const max_usual_ppm = 200

const min_packets = 100

// Small changes of route can tilt the bottom line this far from the drift, over a whole call.
const max_tilt_us = 5.0 * touch_us

// How much of the call has to have the slope of a line that isn't quiet.
const min_noisy_share = Share { parts: 3, out_of: 5 }

// A sawtooth has this many teeth, which are over this many times as steep as the line under them.
const min_teeth = 4
const tooth_steepness = 2.0

pub data Drift { ppm: Ppm, is_uncertain: Bool }

const unsettled = Drift { ppm: 0, is_uncertain: true }

pub fn estimate(rows: [Record]) -> Drift {
  packets = delivered(rows)
  if packets.size < min_packets { return unsettled }

  slope = measure(packets) else return unsettled
  if not is_believable(slope) { return unsettled }
  ppm = Thousandths.from_float(slope * 1e6, :half_even) else panic("a believable slope is small")
  Drift { ppm, is_uncertain: ppm.abs() > max_usual_ppm }
}

// Counts from the first delivered packet, so that floats keep their precision whatever the epoch.
fn delivered(rows: [Record]) -> List<Point> {
  first = rows.first_where(row => row.received_us is not none) else return []
  first_delay_us = (first.received_us else panic("it was delivered")) - first.sent_us
  rows.filter_map(row => row.received_us.map(received_us => Point {
    time_us: F64(row.sent_us - first.sent_us),
    delay_us: F64(received_us - row.sent_us - first_delay_us),
  }))
}

// Returns none if no slope fits.
fn measure(packets: [Point]) -> F64? {
  floor = Floor.new(packets)
  span_us = floor.span_us()
  if levels.quiet_line_under(floor) is some(base) {
    slope = own_slope(base, floor.points_along(packets, base.slope))
    return beyond_noise(Line { ..base, slope }, span_us)
  }

  seen = Survey.new(floor)
  bottom = seen.bottom
  guide = try choose_guide(seen)
  if guide == bottom { return beyond_noise(guide, span_us) }

  // A gentle queue that keeps filling and emptying slopes between its steps too, but gets nowhere.
  // Taking that slope away would tilt the whole call.
  if bottom is some(low) and is_gentle_sawtooth(seen) {
    if guide.slope.abs() > tooth_steepness * low.slope.abs() and is_tilted(guide, low, seen) {
      return beyond_noise(low, span_us)
    }
  }

  // A queue that fills or drains gently can hold most of a call, with quiet stretches below it.
  if quiet_line_below(guide, seen) is some(low) {
    if guide.slope.abs() > low.slope.abs() and is_tilted(guide, low, seen) {
      return beyond_noise(low, span_us)
    }
  }

  slope = pooled_slope(guide, seen, packets)
  beyond_noise(Line { ..guide, slope }, span_us)
}

// The line's slope, if it adds up to more than the line's noise, and otherwise 0.
fn beyond_noise(line: Line, span_us: F64) -> F64 {
  if line.slope.abs() * span_us > line.scatter_us { line.slope } else { 0.0 }
}

// Whether enough of the call has this line's slope for it not to be a passing feature of a queue.
fn is_supported(line: Line, seen: Survey) -> Bool {
  parallel = seen.parallel_to(line)
  if not seen.floor.is_quiet(line) { return seen.floor.is_covered_by(parallel, min_noisy_share) }

  if line.is_resumed() and seen.is_lowest(line) { return true }
  seen.floor.is_covered_by(parallel.filter(other => seen.floor.is_quiet(other)), min_quiet_share)
}

// Chooses the line whose slope is taken for drift: a quiet one with nothing below it, or else the
// most exact.
fn choose_guide(seen: Survey) -> Line? {
  var candidates =
    seen.lines.filter(line => { is_believable(line.slope) and is_supported(line, seen) })

  // A queue that fills gently makes a line too, but the delay doesn't come back to that one.
  // Failing that sign, the gentler slope is the likelier one for a clock.
  lowest = candidates.filter(line => seen.floor.is_quiet(line) and seen.is_lowest(line))
  if not lowest.is_empty() {
    return lowest.min_by(line => (not is_returned_to(line, lowest), line.slope.abs()))
  }

  if seen.bottom is some(low) and not is_staircase(low, candidates, seen) { candidates.push(low) }
  candidates.min_by(line => line.slope_error)
}

// Whether the delay comes back to this line. One that's much rougher than a longer rival only
// passes near a few levels of a queue.
fn is_returned_to(line: Line, rivals: [Line]) -> Bool {
  line.is_resumed() and not rivals.any(rival => {
    rival.indexes.size > line.indexes.size and line.is_rougher_than(rival)
  })
}

// Whether the bottom line only touches the corners of noisy routes, whose own slope is gentler. A
// line with more scatter than a touch runs through congestion.
fn is_staircase(bottom: Line, supported: [Line], seen: Survey) -> Bool {
  supported.any(line => {
    not seen.floor.is_quiet(line)
      and line.scatter_us <= touch_us
      and line.slope.abs() < bottom.slope.abs()
      and is_tilted(line, bottom, seen)
  })
}

// A quiet line through two separate stretches that slope otherwise than the guide, with nothing
// below them. Noise or a small change of route may have kept them from being joined.
fn quiet_line_below(guide: Line, seen: Survey) -> Line? {
  if seen.is_lowest(guide) { return none }

  others = seen.floor.stretches.filter(line => not line.is_parallel_to(guide))
  lines.through_pairs(others, seen.floor.points)
    .filter(line => line.is_resumed() and seen.floor.is_quiet(line) and seen.is_lowest(line))
    .min_by(line => line.slope_error)
}

fn is_tilted(line: Line, bottom: Line, seen: Survey) -> Bool {
  (line.slope - bottom.slope).abs() * seen.floor.span_us() > max_tilt_us
}

// Whether the call has many separate lines, each no steeper than drift could be. Jitter hides some
// of them, so they only have to hold as much of it as would support a slope.
fn is_gentle_sawtooth(seen: Survey) -> Bool {
  teeth = seen.lines.filter(line => seen.floor.could_show_drift(line))
  teeth.size >= min_teeth and seen.floor.is_covered_by(teeth, min_quiet_share)
}

// The lines that are parallel to the guide. If it and a long one are exact, any with scatter has
// steps in it. Those are a queue's, unless they could be the stairs that rounding makes, and hold
// as much of the call as the exact lines do.
fn voters(guide: Line, seen: Survey) -> List<Line> {
  parallel = seen.parallel_to(guide)
  exact = parallel.filter(line => line.is_exact())
  if not guide.is_exact()
      or not exact.any(line => seen.floor.is_covered_by([line], min_quiet_share)) {
    return parallel
  }

  stairs = parallel.filter(line => line.may_be_stairs())
  if lines.points_on(exact) > lines.points_on(stairs) { exact } else { parallel }
}

fn own_slope(line: Line, points: [Point]) -> F64 {
  slopes.best_slope(line.indexes.map(at => points[at])) else line.slope
}

// Averages the slopes of the lines that are parallel to the guide, by how exact each is.
fn pooled_slope(guide: Line, seen: Survey, packets: [Point]) -> F64 {
  points = seen.floor.points_along(packets, guide.slope)
  var votes = voters(guide, seen)
    .map(line => Vote { slope: own_slope(line, points), weight: line.slope_error.powi(-2) })

  if seen.bottom is some(low) and low.is_parallel_to(guide) {
    votes.push(Vote { slope: low.slope, weight: low.slope_error.powi(-2) })
  }

  votes.sum(vote => vote.slope * vote.weight) / votes.sum(vote => vote.weight)
}
