// A stem as it's seen from above. Each leaf keeps its angle, and moves outward as it ages.
import ./crowding { Leaf }
import ./plant { Plant }
import ./point { Point, polar }
import ./shedding { depths_below, fallen_count, rows_held }

// Positions are in a circle of radius 1. `depth` runs from 0 at birth to 1 when the leaf falls.
pub data Blade {
  index: Size,
  degrees: F64,
  length: F64,
  half_width: F64,
  depth: F64,
  opacity: F64 = 1.0,
  // Only its base is left, but its sizes are still those of the whole leaf.
  is_pinched: Bool = false,
}

// A stub's sizes are these parts of its leaf's.
pub const stub_length = 0.5
pub const stub_width = 0.7

// The leaves that haven't fallen, oldest first.
pub data Rosette { blades: List<Blade> }

// The rosette when the tip was at `height`. Any leaves above that aren't born yet.
pub fn Rosette.new(leaves: [Leaf], height: F64) -> Rosette {
  depths = depths_below(leaves, height)
  (oldest, its_depth) = depths.last() else return Rosette { blades: [] }

  // The oldest leaf is the longest, even on a seedling whose leaves are all near the tip.
  deepest = if oldest == 0 { its_depth } else { 1.0 }

  // Fine rosettes are packed tight at the heart, and coarse ones open out sooner.
  mean_bud = (height - F64(leaves[oldest].height)) / max(its_depth * rows_held, 0.01)
  tightness = 1.45 - 0.6 * min(mean_bud / 3000.0, 1.0)
  Rosette {
    blades: depths.reversed().map(((index, depth)) => {
      length = 0.03 + 0.97 * ((depth + 0.02) / (deepest + 0.02)).pow(tightness)
      half_width = length * min(F64(leaves[index].bud) / 2700.0, 0.34)
      Blade { index, degrees: F64(leaves[index].angle), length, half_width, depth }
    }),
  }
}

// The rosette at any moment of a plant's life, such as week 6.5.
pub fn Rosette.of(plant: Plant, week: F64) -> Rosette {
  whole = week.floor().to_int_clamped(0, plant.age())
  from = F64(plant.weeks[whole].tip.height)
  to = F64(plant.weeks[min(whole + 1, plant.age())].tip.height)
  part = (week - F64(whole)).clamp(0.0, 1.0)
  var rosette = Rosette(plant.stem.leaves, from + (to - from) * part)

  // A young plant is small, and the leaves that fall this week fade away as they go.
  size = 1.0 - 0.68 * (-week / 3.5).exp()
  falling = fallen_count(plant.stem.leaves, to)
  for edit blade in rosette.blades {
    blade.length *= size
    blade.half_width *= size
    if blade.index >= falling { continue }
    blade.opacity = max((1.0 - blade.depth) * 15.0, 1.0 - 4.0 * part).clamp(0.0, 1.0)
  }

  rosette
}

pub fn Rosette.blade(self, index: Int) -> Blade? {
  @blades.get(index - (@blades.first()?.index else 0))
}

// How far out a leaf is marked, which is in the part of it that younger leaves don't cover.
pub fn Blade.reach(self) -> F64 { 0.87 * @length }
pub fn Blade.middle(self) -> Point { polar(@degrees, @reach()) }
