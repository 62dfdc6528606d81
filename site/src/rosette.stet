// A stem as it's seen from above. Each leaf keeps its angle, and moves outward as it ages.
import ./crowding { Leaf }
import ./plant { Plant }

// A leaf falls once the tip is this many buds' widths above it.
const rows_held = 7.0

// Positions are in a circle of radius 1. `depth` runs from 0 at birth to 1 when the leaf falls.
pub data Blade { index: Size, degrees: F64, length: F64, half_width: F64, depth: F64 }

// The leaves that are still on the plant, oldest first.
pub data Rosette { blades: List<Blade> }

// The rosette when the tip was at `height`. Any leaves above that aren't born yet.
pub fn Rosette.new(leaves: [Leaf], height: F64) -> Rosette {
  depths = depths_below(leaves, height)

  // A seedling is scaled up, so that it fills the circle too.
  deepest = max(depths.last()?.1 else 0.0, 0.05)
  Rosette {
    blades: depths.reversed().map(((index, depth)) => {
      blade(leaves[index], index, depth, (depth + 0.02) / (deepest + 0.02))
    }),
  }
}

// The rosette at any moment of a plant's life, such as week 6.5.
pub fn Rosette.of(plant: Plant, week: F64) -> Rosette {
  whole = week.floor().to_int_clamped(0, plant.age())
  from = F64(plant.weeks[whole].tip.height)
  to = F64(plant.weeks[min(whole + 1, plant.age())].tip.height)
  Rosette(plant.stem.leaves, from + (to - from) * (week - F64(whole)).clamp(0.0, 1.0))
}

// The depth of each leaf that has been born and hasn't fallen, newest first.
fn depths_below(leaves: [Leaf], height: F64) -> List<(Size, F64)> {
  var depths = List<(Size, F64)>(), depth = 0.0, above = height
  for index, leaf in reverse leaves {
    if F64(leaf.height) > height { continue }
    depth += (above - F64(leaf.height)) / F64(leaf.bud) / rows_held
    if depth > 1.0 { break }
    above = F64(leaf.height)
    depths.push((index, depth))
  }

  depths
}

fn blade(leaf: Leaf, index: Size, depth: F64, outwardness: F64) -> Blade {
  // Fine rosettes are packed tight at the heart, and coarse ones open out sooner.
  coarseness = (F64(leaf.bud) / 3000.0).clamp(0.0, 1.0)
  length = 0.03 + 0.97 * outwardness.pow(1.45 - 0.6 * coarseness)
  breadth = min(F64(leaf.bud) / 2700.0, 0.34)
  Blade { index, degrees: F64(leaf.angle), length, half_width: length * breadth, depth }
}

// Leaves fall oldest first, so these are the leaves before this one in the birth order.
pub fn Rosette.fallen_count(self) -> Size { @blades.first()?.index else 0 }
