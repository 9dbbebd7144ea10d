// Chooses the guide, which is the line whose slope is most likely the drift, and checks that it
// isn't a gentle queue's.
import ./floors { Floor, min_quiet_share }
import ./lines { Line }
import ./shares { Share }
import ./slopes
import ./surveys { Survey, touch_us }

// How much of the call has to have the slope of a line that isn't quiet.
const min_noisy_share = Share { parts: 3, out_of: 5 }

// Small changes of route can tilt the bottom line this far from the drift, over a whole call.
const max_tilt_us = 5.0 * touch_us

const min_sawtooth_teeth = 4

// The kinds of gentle queue that can pass for a guide, in the order that they're looked for. The
// guide has to be over `steepness` times as steep as the line under such a queue.
table GentleQueue | steepness: F64 {
  sawtooth        | 2.0  // keeps filling and emptying, so it slopes but gets nowhere
  ramp            | 1.0  // fills or drains for most of a call, with quiet stretches below it
}

// The best of the quiet lines with nothing below them, or else the most exact line of any kind.
// Returns none if no line fits.
pub fn choose(survey: Survey) -> Line? {
  supported =
    survey.lines.filter(line => slopes.is_believable(line.slope) and is_supported(line, survey))
  lowest_quiet(supported, survey) else most_exact(supported, survey)
}

// Whether enough of the call has this line's slope for it not to be a passing feature of a queue.
fn is_supported(line: Line, survey: Survey) -> Bool {
  floor = survey.floor
  parallel = survey.parallel_to(line)
  if not floor.is_quiet(line) { return floor.is_covered_by(parallel, min_noisy_share) }

  if line.is_resumed() and survey.is_lowest(line) { return true }
  floor.is_covered_by(parallel.filter(other => floor.is_quiet(other)), min_quiet_share)
}

// A queue that fills gently makes a quiet line too, but the delay doesn't come back to that one.
// Failing that sign, the gentler slope is the likelier one for a clock.
fn lowest_quiet(supported: [Line], survey: Survey) -> Line? {
  lowest = supported.filter(line => survey.floor.is_quiet(line) and survey.is_lowest(line))
  lowest.min_by(line => (not is_returned_to(line, lowest), line.slope.abs()))
}

// Whether the delay comes back to this line. One that's much rougher than a longer rival only
// passes near a few levels of a queue.
fn is_returned_to(line: Line, rivals: [Line]) -> Bool {
  line.is_resumed() and not rivals.any(rival => {
    rival.indexes.size > line.indexes.size and line.is_rougher_than(rival)
  })
}

// The bottom line competes too, unless it only follows changes of route.
fn most_exact(take candidates: List<Line>, survey: Survey) -> Line? {
  if survey.bottom is some(bottom) and not is_staircase(bottom, candidates, survey.floor) {
    candidates.push(bottom)
  }

  candidates.min_by(line => line.slope_error)
}

// Whether the bottom line only touches the corners of noisy routes, whose own slope is gentler. A
// line with more scatter than a touch runs through congestion.
fn is_staircase(bottom: Line, supported: [Line], floor: Floor) -> Bool {
  supported.any(line => {
    not floor.is_quiet(line)
      and line.scatter_us <= touch_us
      and line.slope.abs() < bottom.slope.abs()
      and is_tilted(line, bottom, floor)
  })
}

// Whether the two slopes part by more than small changes of route explain.
fn is_tilted(line: Line, other: Line, floor: Floor) -> Bool {
  (line.slope - other.slope).abs() * floor.span_us() > max_tilt_us
}

// The line to trust in place of the guide, if the guide's slope turns out to be a gentle queue's.
// Taking that slope away would tilt the whole call.
pub fn overruling(guide: Line, survey: Survey) -> Line? {
  for queue in GentleQueue.all {
    low = queue.line_under(guide, survey) else continue
    is_steeper = guide.slope.abs() > queue.steepness * low.slope.abs()
    if is_steeper and is_tilted(guide, low, survey.floor) { return low }
  }

  none
}

// The line under this kind of queue, if the call shows signs of one.
fn GentleQueue.line_under(self, guide: Line, survey: Survey) -> Line? {
  match self {
    :sawtooth => if is_sawtooth(survey) { survey.bottom } else { none }
    :ramp => quiet_line_below(guide, survey)
  }
}

// Whether the call has many separate lines, each no steeper than drift could be. Jitter hides some
// of them, so they only have to hold as much of it as would support a slope.
fn is_sawtooth(survey: Survey) -> Bool {
  teeth = survey.lines.filter(line => survey.floor.could_show_drift(line))
  teeth.size >= min_sawtooth_teeth and survey.floor.is_covered_by(teeth, min_quiet_share)
}

// A quiet line through two separate stretches that slope otherwise than the guide, with nothing
// below them. Noise or a small change of route may have kept them from being joined.
fn quiet_line_below(guide: Line, survey: Survey) -> Line? {
  if survey.is_lowest(guide) { return none }

  others = survey.floor.stretches.filter(line => not line.is_parallel_to(guide))
  lines.through_pairs(others, survey.floor.points)
    .filter(line => line.is_resumed() and survey.floor.is_quiet(line) and survey.is_lowest(line))
    .min_by(line => line.slope_error)
}
