// Measures how fast the receiver's clock gains on the sender's.
//
// A packet that met no queue shows the path's fixed delay plus the error between the clocks. So in
// quiet stretches the quickest packets lie on a line whose slope is the drift. A queue only lifts
// them above that line, and a change of route moves them to a parallel one. Congestion may take up
// most of a call, so no line is chosen just because most packets are on it.
import ./floors { Floor, min_quiet_share }
import ./guides
import ./levels
import ./lines { Line, Point }
import ./records { Record }
import ./slopes { Vote, is_believable }
import ./surveys { Survey }
import ./units { Thousandths }

// Microseconds gained in each second. No clock stands still, or runs twice as fast as another.
pub type Ppm = Thousandths where -1_000_000 < it < 1_000_000

// Few clocks drift by more than this, so a steeper slope may well be a queue.
const max_usual_ppm = 200

const min_packets = 100

pub data Drift { ppm: Ppm, is_uncertain: Bool }

const unsettled = Drift { ppm: 0, is_uncertain: true }

pub fn estimate(rows: [Record]) -> Drift {
  packets = delivered(rows)
  if packets.size < min_packets { return unsettled }

  slope = measure(packets) else return unsettled
  if not is_believable(slope) { return unsettled }
  ppm = Thousandths.from_float(slope * 1e6, :half_even) else panic("a believable slope is small")
  Drift { ppm, is_uncertain: ppm.abs() > max_usual_ppm }
}

// Counts from the first delivered packet, so that floats keep their precision whatever the epoch.
fn delivered(rows: [Record]) -> List<Point> {
  first = rows.first_where(row => row.received_us is not none) else return []
  first_delay_us = (first.received_us else panic("it was delivered")) - first.sent_us
  rows.filter_map(row => row.received_us.map(received_us => Point {
    time_us: F64(row.sent_us - first.sent_us),
    delay_us: F64(received_us - row.sent_us - first_delay_us),
  }))
}

// Returns none if no slope fits, and 0 if the one that does adds up to less than its line's noise.
fn measure(packets: [Point]) -> F64? {
  floor = Floor.new(packets)
  line = try drift_line(floor, packets)
  if line.slope.abs() * floor.span_us() > line.scatter_us { line.slope } else { 0.0 }
}

// The line whose slope is the drift. It's from the first of these four cases that applies.
fn drift_line(floor: Floor, packets: [Point]) -> Line? {
  // 1. A queue jumps between levels, and only the quiet line under them is trusted. This comes
  // first, since some levels line up by chance, and the survey would join them into a slope.
  if levels.quiet_line_under(floor) is some(base) {
    return Line { ..base, slope: own_slope(base, floor.points_along(packets, base.slope)) }
  }

  survey = Survey.new(floor)
  guide = try guides.choose(survey)

  // 2. The guide is the bottom line. That spans the call with nothing under it, so it's final.
  if guide == survey.bottom { return guide }

  // 3. The guide is a gentle queue's. The lines that are parallel to it are that queue's too, so
  // this has to be ruled out before they're asked.
  if guides.overruling(guide, survey) is some(low) { return low }

  // 4. The guide stands, and the lines that are parallel to it make its slope more exact.
  Line { ..guide, slope: pooled_slope(guide, survey, floor.points_along(packets, guide.slope)) }
}

fn own_slope(line: Line, points: [Point]) -> F64 {
  slopes.best_slope(line.indexes.map(at => points[at])) else line.slope
}

// Averages the slopes of the lines that are parallel to the guide, by how exact each is.
fn pooled_slope(guide: Line, survey: Survey, points: [Point]) -> F64 {
  var voters = survey.parallel_to(guide)
  if guide.is_exact() and are_exact_lines_enough(voters, survey.floor) {
    voters.retain(line => line.is_exact())
  }

  var votes =
    voters.map(line => Vote { slope: own_slope(line, points), weight: line.slope_error.powi(-2) })
  if survey.bottom is some(bottom) and bottom.is_parallel_to(guide) {
    votes.push(Vote { slope: bottom.slope, weight: bottom.slope_error.powi(-2) })
  }

  votes.sum(vote => vote.slope * vote.weight) / votes.sum(vote => vote.weight)
}

// Beside a long exact line, any with scatter has steps in it. Those are a queue's, unless they
// could be the stairs that rounding makes, and hold as much of the call as the exact lines do.
fn are_exact_lines_enough(parallel: [Line], floor: Floor) -> Bool {
  exact = parallel.filter(line => line.is_exact())
  stairs = parallel.filter(line => line.may_be_stairs())
  exact.any(line => floor.is_covered_by([line], min_quiet_share))
    and lines.points_on(exact) > lines.points_on(stairs)
}
