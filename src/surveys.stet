// Finds the lines in a call's floor that its drift could be read from.
import ./floors { Floor }
import ./lines { Line }
import ./shares { Share }
import ./slopes

// A call is all routes if this many quiet, parallel stretches take up this share of it.
const min_routes = 4
const min_routes_share = Share { parts: 9, out_of: 10 }

// A queue may be empty for only a packet or two, so these touch the bottom line less closely.
pub const touch_us = 3_000.0

// How much of the call the delay may stay off the bottom line for, at a time.
const max_absence_share = Share { parts: 1, out_of: 4 }

// How many packets may be wrongly timed, so that they seem quicker than the path allows.
const max_wild_times = 3

pub data Survey {
  floor: read Floor,
  lines: List<Line>,  // the floor's stretches, with those that lie on one line joined
  bottom: Line?,      // the line that the delay keeps falling back to, if there is one
}

pub fn Survey.new(floor: Floor) -> Survey {
  // Two routes may lie on one line by chance, and joining them would take the difference between
  // them for drift.
  found = if is_all_routes(floor) {
    floor.stretches
  } else {
    lines.joined(floor.stretches, floor.points)
  }

  Survey { floor, lines: found, bottom: bottom_line(floor) }
}

pub fn Survey.is_lowest(self, line: Line) -> Bool { @floor.is_lowest(line, @lines) }

pub fn Survey.parallel_to(self, line: Line) -> List<Line> {
  @lines.filter(other => other.is_parallel_to(line))
}

// Where nearly all of the call is quiet at several levels, those are routes.
fn is_all_routes(floor: Floor) -> Bool {
  quiet = floor.stretches.filter(line => floor.is_quiet(line))
  longest = quiet.find_max_by(line => line.indexes.size) else return false
  parallel = quiet.filter(line => line.is_parallel_to(quiet[longest]))
  parallel.size >= min_routes and floor.is_covered_by(parallel, min_routes_share)
}

// A line under all the points but a few wild ones, which the delay comes back to in every quarter
// of the call. That shows drift even where a queue empties only for a moment.
fn bottom_line(floor: Floor) -> Line? {
  var points = copy floor.points
  for _ in 0..=max_wild_times {
    (earlier, later) = try slopes.lowest_chord(points)
    slope = slopes.slope_between(earlier, later)
    heights = slopes.heights_above(floor.points, earlier, slope)
    if slopes.is_believable(slope) and is_bottom(heights) {
      indexes = List.filled_by(heights.size, at => at).filter(at => is_touching(heights[at]))
      scatter_us = indexes.map(at => heights[at].abs()).sorted_by(us => us)[indexes.size / 2]
      return Line {
        indexes,
        center: earlier,
        slope,
        slope_error: touch_us / 2.0 / floor.span_us(),
        scatter_us,
        seen_scatter_us: scatter_us,
      }
    }

    points.retain(point => point != earlier and point != later)
  }

  none
}

fn is_touching(height_us: F64) -> Bool { height_us.abs() <= touch_us }

fn is_bottom(heights: [F64]) -> Bool {
  heights.count(us => us < -touch_us) <= max_wild_times
    and heights.split_where(is_touching)
      .all(absence => absence.size <= max_absence_share.within(heights.size))
}
