// Recognizes a queue that jumps between levels. It leaves short stretches that are parallel to the
// quiet line, and above it.
import ./floors { Floor }
import ./lines { Line }
import ./shares { Share }

// It takes this many levels, and they have to be over this share of the other steady stretches.
const min_levels = 4
const level_majority = Share { parts: 1, out_of: 2 }

// A stretch that's longer than this share of the quiet line may be a route.
const max_level_share = Share { parts: 1, out_of: 4 }

// The quiet line, if the call has a queue that jumps above it. A line that the delay comes back to
// exactly needs no other sign, since chance doesn't line stretches up to the microsecond.
pub fn quiet_line_under(floor: Floor) -> Line? {
  quiet = floor.stretches.filter(line => floor.could_show_drift(line))
  base = try lines.through_each(quiet, floor.points)
    .filter(line => floor.could_show_drift(line) and floor.is_lowest(line, floor.stretches))
    .max_by(line => line.indexes.size)

  is_certain = base.is_exact() and base.is_resumed()
  if is_certain or has_levels(base, quiet) { base } else { none }
}

fn has_levels(base: Line, quiet: [Line]) -> Bool {
  others = quiet.filter(line => {
    not base.indexes.has(line.indexes[0]) and line.may_be_as_steady_as(base)
  })

  levels = others.count(line => {
    line.is_parallel_to(base) and line.indexes.size <= max_level_share.within(base.indexes.size)
  })

  levels >= min_levels and levels > level_majority.within(others.size)
}
