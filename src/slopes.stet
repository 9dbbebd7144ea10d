// Measures the slope of delays that are in order of time. Noise mostly adds to a delay, so these do
// better than least squares.
import ./lines { Point }

// Time daemons slew a clock by up to 500 ppm, and there are two clocks. A steeper slope is a queue.
const max_believable_ppm = 1_000.0

// Judges the slope as it would be reported, in thousandths of a ppm.
pub fn is_believable(slope: F64) -> Bool { (slope * 1e9).round().abs() <= max_believable_ppm * 1e3 }

// Of the lines with no point below them, the one that's closest to the points on average. Returns
// two points that it passes through.
pub fn lowest_chord(points: [Point]) -> (Point, Point)? {
  // It's the lowest at their mean time. Keep that off any point's, where many chords would tie.
  time_us = (points.sum(point => point.time_us) / F64(points.size)).floor() + 0.5
  split = points.partition_point(point => point.time_us < time_us)
  chords = points[..split].flat_map(earlier => points[split..].map(later => (earlier, later)))
  chords.min_by(((earlier, later)) => {
    earlier.delay_us + slope_between(earlier, later) * (time_us - earlier.time_us)
  })
}

// Where the points crowd against their lower edge, that edge is the most exact measure of the
// slope. So it is when packets wait at random, or the only noise is from rounding to microseconds.
// But other jitter leaves the edge ragged.
pub fn best_slope(points: [Point]) -> F64? {
  (earlier, later) = try lowest_chord(points)
  slope = slope_between(earlier, later)
  heights = heights_above(points, earlier, slope)
  mean_us = heights.sum() / F64(heights.size)
  if mean_us < 1.0 { return slope }

  // Coarser rounding puts many points right on an edge that may be a millisecond out.
  is_rounded = heights.count(us => us < 1.0) > points.size / 4
  variance = heights.sum(us => (us - mean_us).powi(2)) / F64(heights.size)
  if mean_us < 1.25 * variance.sqrt() and not is_rounded { slope } else { median_slope(points) }
}

pub fn heights_above(points: [Point], origin: Point, slope: F64) -> List<F64> {
  points.map(point => point.delay_us - origin.delay_us - slope * (point.time_us - origin.time_us))
}

pub fn slope_between(earlier: Point, later: Point) -> F64 {
  (later.delay_us - earlier.delay_us) / (later.time_us - earlier.time_us)
}

pub data Vote { slope: F64, weight: F64 }

// The median slope between two points. The further apart they are, the more exact their slope is,
// and the more it weighs.
fn median_slope(points: [Point]) -> F64? {
  var votes = List<Vote>()
  for at, later in points {
    for earlier in points[..at] {
      weight = later.time_us - earlier.time_us
      if weight > 0.0 {
        votes.push(Vote { slope: slope_between(earlier, later), weight })
      }
    }
  }

  var weight_left = votes.sum(vote => vote.weight) / 2.0
  for vote in votes.sorted_by(each => each.slope) {
    weight_left -= vote.weight
    if weight_left <= 0.0 { return vote.slope }
  }

  none
}
