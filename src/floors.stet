// Reduces a call to its floor: a point for each window of packets, which a queue lifts least.
//
// Where packets only ever wait, the quickest of a window is the steadiest such point. But jitter
// that also makes packets early leaves that edge too ragged to tell a step from a slope. Then the
// point is the average of the quickest quarter.
import sorted
import ./lines { Line, Point }
import ./shares { Share }
import ./slopes

const usual_window_packets = 25
const min_windows = 100
const max_windows = 200

// How much of a call has to be quiet to show its drift. A quiet fifth then is enough, even without
// the windows at its edges.
pub const min_quiet_share = Share { parts: 1, out_of: 6 }

// On a quiet path, the floor stays this close to its line, unless jitter is heavy.
const usual_quiet_scatter_us = 1_000.0

// By chance, one quiet stretch may have this much more scatter than another.
const scatter_margin = 1.5

// An average follows a queue more than the quickest packet does, so it has to be clearly steadier.
const max_averaged_noise_share = 0.8

const jitter_samples = 1_000
const median_bend_in_deviations = 1.65

type Pick = quickest | quickest_quarter

pub type Floor {
  pub readonly points: List<Point>,
  pub readonly stretches: List<Line>,  // the straight ones
  pick: Pick,
}

// The packets are in order of time, and there have to be enough for each window to get one.
pub fn Floor.new(packets: [Point]) -> Floor {
  edge = picked(packets, :quickest)
  if scatter_margin * edge.noise_us() <= usual_quiet_scatter_us { return edge }

  averaged = picked(packets, :quickest_quarter)
  is_steadier = averaged.noise_us() < max_averaged_noise_share * edge.noise_us()

  // Jitter leaves the average with about half this much noise. Any more is from a queue.
  window_packets = F64(packets.size) / F64(averaged.points.size)
  is_from_jitter = averaged.noise_us() <= 3.0 * jitter_us(packets) / window_packets.sqrt()
  if is_steadier and is_from_jitter { averaged } else { edge }
}

// The standard deviation of the jitter, were it normal. It's measured by how far the delay usually
// bends from one packet to the next, which neither a slope nor a step changes.
fn jitter_us(packets: [Point]) -> F64 {
  bends_us = List.filled_by(jitter_samples, sample => {
    at = sample * (packets.size - 2) / jitter_samples
    (packets[at].delay_us - 2.0 * packets[at + 1].delay_us + packets[at + 2].delay_us).abs()
  })

  bends_us.sorted_by(us => us)[jitter_samples / 2] / median_bend_in_deviations
}

fn picked(packets: [Point], pick: Pick) -> Floor {
  points = window_points(packets, pick, 0.0)
  Floor { points, stretches: lines.stretches(points), pick }
}

pub fn Floor.span_us(self) -> F64 { @points[@points.size - 1].time_us - @points[0].time_us }

// Whether these lines together take up at least this share of the call.
pub fn Floor.is_covered_by(self, found: [Line], share: Share) -> Bool {
  share.is_reached_by(lines.points_on(found), @points.size)
}

// The scatter of as much of it as has to be quiet, since the rest may be congested.
fn Floor.noise_us(self) -> F64 {
  var windows_left = min_quiet_share.within(@points.size)
  for line in @stretches.sorted_by(each => each.scatter_us) {
    windows_left -= line.indexes.size
    if windows_left <= 0 { return line.scatter_us }
  }

  F64.infinity()
}

// The most scatter that a quiet line has. It only allows for the noise of jitter, since any other
// may be a queue that wanders.
pub fn Floor.quiet_scatter_us(self) -> F64 {
  match @pick {
    :quickest => usual_quiet_scatter_us
    :quickest_quarter => max(usual_quiet_scatter_us, scatter_margin * @noise_us())
  }
}

pub fn Floor.is_quiet(self, line: Line) -> Bool { line.scatter_us <= @quiet_scatter_us() }

// Whether the line is quiet, and no steeper than drift could be.
pub fn Floor.could_show_drift(self, line: Line) -> Bool {
  slopes.is_believable(line.slope) and @is_quiet(line)
}

// Whether none of the others lies below this line, by more than a quiet line may stray.
pub fn Floor.is_lowest(self, line: Line, others: [Line]) -> Bool {
  others.all(other => line.clearance_above(other) <= @quiet_scatter_us())
}

// Within a window, drift itself decides which packets look quickest. This picks them again.
pub fn Floor.points_along(self, packets: [Point], slope: F64) -> List<Point> {
  window_points(packets, @pick, slope)
}

fn window_points(packets: [Point], pick: Pick, slope: F64) -> List<Point> {
  count = (packets.size / usual_window_packets).clamp(min_windows, max_windows)
  List.filled_by(count, index => {
    window = packets[index * packets.size / count..(index + 1) * packets.size / count]
    match pick {
      :quickest => window.min_by(point => height(point, slope)) else panic("no window is empty")
      :quickest_quarter => mean_of_quickest(window, window.size.ceil_div(4), slope)
    }
  })
}

fn height(point: Point, slope: F64) -> F64 { point.delay_us - slope * point.time_us }

fn mean_of_quickest(window: [Point], count: Int, slope: F64) -> Point {
  var points = copy window
  sorted.select_nth(edit points, count - 1, (a, b) => height(a, slope) < height(b, slope))
  Point {
    time_us: points[..count].sum(point => point.time_us) / F64(count),
    delay_us: points[..count].sum(point => point.delay_us) / F64(count),
  }
}
