// When leaves fall. They go oldest first, as the tip climbs away from them.
import ./crowding { Leaf }

// A leaf falls once the tip is this many buds' widths above it.
pub const rows_held = 7.0

// How many leaves had fallen when the tip was at `height`. They're the first in the birth order.
pub fn fallen_count(leaves: [Leaf], height: F64) -> Size {
  (oldest_held, _) = depths_below(leaves, height).last() else return 0
  oldest_held
}

// The depth of each leaf that has been born and hasn't fallen, newest first. It runs from 0 at the
// leaf's birth to 1 when it falls.
pub fn depths_below(leaves: [Leaf], height: F64) -> List<(Size, F64)> {
  var depths = List<(Size, F64)>(), depth = 0.0, above = height
  for index, leaf in reverse leaves {
    if F64(leaf.height) > height { continue }
    depth += (above - F64(leaf.height)) / F64(leaf.bud) / rows_held
    if depth > 1.0 { break }
    above = F64(leaf.height)
    depths.push((index, depth))
  }

  depths
}
