// Rules 3 and 4 done slowly, as someone with a ruler would. It shares no code with the counting
// that it checks, and has to stay that way.
import ./crowding { Leaf }
import ./pattern { Pattern }

// A step on the unrolled stem, which is 7,200 round.
data Step { across: F64, down: F64 }

fn step(from: Leaf, to: Leaf, direction: Int) -> Step {
  degrees = (direction * (to.angle - from.angle) - 1).floor_mod(360) + 1
  Step { across: 20.0 * F64(degrees), down: F64(from.height - to.height) }
}

// Of two leaves that are equally near, the younger is the neighbor.
fn neighbor(leaves: [Leaf], leaf: Size, direction: Int, stretch: F64) -> Size {
  youngest_first = List.filled_by(leaf, i => leaf - 1 - i)
  nearest = youngest_first.min_by(older => {
    way = step(leaves[leaf], leaves[older], direction)
    10.0 * way.across * way.across + stretch * way.down * way.down
  })

  nearest else panic("the first leaf has no neighbor")
}

// `stray` is how far the oddest link is from the average one, as a fraction of that one's length.
data Side { chains: Size, has_merge: Bool, stray: F64 }

fn side(leaves: [Leaf], first: Size, direction: Int, stretch: F64) -> Side {
  var chains = List<List<Size>>(), steps = List<Step>(), linked = Set<Size>()
  for leaf in first..leaves.size {
    older = neighbor(leaves, leaf, direction, stretch)
    steps.push(step(leaves[leaf], leaves[older], direction))
    _ = linked.add(older)
    if chains.find_where(chain => chain.has(older)) is some(at) {
      chains[at].push(leaf)
    } else {
      chains.push([older, leaf])
    }
  }

  across = steps.sum(way => way.across) / F64(steps.size)
  down = steps.sum(way => way.down) / F64(steps.size)
  furthest = steps.map(way => (way.across - across).hypot(way.down - down)).max() else 0.0
  Side {
    chains: chains.size,
    has_merge: linked.size < steps.size,
    stray: furthest / across.hypot(down),
  }
}

// `stretch` is the weight of height, where a step round the stem has 10.
pub fn count_by_hand(leaves: [Leaf], stretch: F64, most_stray: F64) -> Pattern {
  // A row reaches back to the newest leaf's older neighbor. The band is two rows and two leaves.
  newest = leaves.size - 1
  row = [1, -1].map(direction => newest - neighbor(leaves, newest, direction, stretch)).max() else 0
  first = max(1, leaves.size - max(6, 2 * row + 2))
  sides = [1, -1].map(direction => side(leaves, first, direction, stretch))
  if sides.any(side => side.has_merge or side.stray > most_stray) { return :irregular }
  counts = sides.map(side => side.chains).sorted()
  :spirals(counts[0], counts[1])
}
