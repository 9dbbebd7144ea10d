// Measures how fast the receiver's clock gains on the sender's.
//
// The quickest packets met no queue, so their apparent delay is the path's fixed delay plus the
// error between the clocks, and its slope is the drift. One line fitted to all of them would
// mistake a change of route for drift. So they're split wherever the delay steps, and the pairs
// within each part vote on the slope.
import ./records { Record }
import ./units { Thousandths }

// Microseconds gained in each second. No clock stands still, or runs twice as fast as another.
pub type Ppm = Thousandths where -1_000_000 < it < 1_000_000

// Time daemons slew a clock by up to 500 ppm, and there are two clocks. A steeper slope is a queue.
const max_believable_slope = 0.001

const min_window_packets = 25
const min_windows = 4
const max_windows = 200

// Many tables round their times to this.
const min_tolerance_us = 1_000.0

data Point { time_us: F64, delay_us: F64 }

// The slope between two points.
data Vote { slope: F64, span_us: F64 }

// Returns 0 if the recording is too short or too noisy for drift to show.
pub fn estimate(rows: [Record]) -> Ppm {
  floor = quickest_packets(rows)
  if floor.size < min_windows { return 0 }

  steps = List.filled_by(floor.size - 1, at => floor[at + 1].delay_us - floor[at].delay_us)
  usual_step = median(steps)
  surprises = steps.map(step => (step - usual_step).abs())
  noise_us = median(surprises)
  tolerance_us = max(2.0 * noise_us, min_tolerance_us)

  is_step = surprises.map(surprise => surprise > 2.5 * tolerance_us)
  var slope = agreed_slope(votes_between_steps(floor, is_step), tolerance_us) else 0.0

  // A queue that keeps filling and emptying slopes between its steps too, but gets nowhere. Taking
  // that slope away would tilt the whole call, so then the pairs across the steps have to vote.
  if spread(floor, slope) > 2.0 * spread(floor, 0.0) + tolerance_us {
    slope = agreed_slope(votes_among(floor), tolerance_us) else 0.0
  }

  span_us = floor[floor.size - 1].time_us - floor[0].time_us
  if slope.abs() > max_believable_slope or slope.abs() * span_us <= noise_us { return 0 }
  Thousandths.from_float(slope * 1e6, :half_even) else panic("a believable slope is small")
}

// Divides the delivered packets into equal windows, and returns the quickest packet of each.
fn quickest_packets(rows: [Record]) -> List<Point> {
  points = rows.filter_map(row => row.received_us.map(received_us => Point {
    time_us: F64(row.sent_us),
    delay_us: F64(received_us - row.sent_us),
  }))

  count = min(points.size / min_window_packets, max_windows)
  List.filled_by(count, index => {
    window = points[index * points.size / count..(index + 1) * points.size / count]
    window.min_by(point => point.delay_us) else panic("no window is empty")
  })
}

fn median(values: [F64]) -> F64 { values.sorted_by(value => value)[values.size / 2] }

// The range of the middle half of the delays, once the slope is taken away.
fn spread(floor: [Point], slope: F64) -> F64 {
  delays = floor
    .map(point => point.delay_us - slope * (point.time_us - floor[0].time_us))
    .sorted_by(us => us)
  delays[delays.size * 3 / 4] - delays[delays.size / 4]
}

fn votes_among(points: [Point]) -> List<Vote> {
  var votes = List<Vote>()
  for at, later in points {
    for earlier in points[..at] {
      span_us = later.time_us - earlier.time_us
      if span_us > 0.0 {
        votes.push(Vote { slope: (later.delay_us - earlier.delay_us) / span_us, span_us })
      }
    }
  }

  votes
}

// `is_step[at]` says whether the delay steps after `floor[at]`.
fn votes_between_steps(floor: [Point], is_step: [Bool]) -> List<Vote> {
  var votes = List<Vote>(), from = 0
  for at in 0..floor.size {
    if at == is_step.size or is_step[at] {
      votes.append(votes_among(floor[from..at + 1]))
      from = at + 1
    }
  }

  votes
}

// Finds the slope that the most votes fit, and returns the median of those votes. The longer a
// vote's span, the more exact it is, and the more it weighs.
fn agreed_slope(votes: [Vote], tolerance_us: F64) -> F64? {
  lows = votes.map(vote => vote.lowest(tolerance_us)).sorted_by(slope => slope)
  highs = votes.map(vote => vote.highest(tolerance_us)).sorted_by(slope => slope)
  favorite = try lows.max_by(slope => {
    lows.partition_point(low => low <= slope) - highs.partition_point(high => high < slope)
  })

  agreeing = votes.filter(vote => {
    vote.lowest(tolerance_us) <= favorite <= vote.highest(tolerance_us)
  })

  var weight_left = agreeing.sum(vote => vote.span_us) / 2.0
  for vote in agreeing.sorted_by(each => each.slope) {
    weight_left -= vote.span_us
    if weight_left <= 0.0 { return vote.slope }
  }

  panic("the favorite fits the vote that it came from")
}

fn Vote.lowest(self, tolerance_us: F64) -> F64 { @slope - tolerance_us / @span_us }
fn Vote.highest(self, tolerance_us: F64) -> F64 { @slope + tolerance_us / @span_us }
