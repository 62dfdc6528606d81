// Counts the spirals among a plant's youngest leaves, or finds that there are none to count.
import json { Json }
import ./crowding { Leaf }
import ./neighbors { Family, Gauge, Hand, family, is_family, nearest }

pub type Pattern = too_young | irregular | spirals(few: Size, many: Size)
pub Pattern is Json

const fewest_to_count = 12

// The two families of links that cross each other in a band of leaves.
pub data Net { clockwise: Family, counterclockwise: Family }

pub fn Net.family(self, hand: Hand) -> read Family {
  if hand == :clockwise { @clockwise } else { @counterclockwise }
}

pub fn net(leaves: [Leaf], first: Size, gauge: Gauge) -> Net {
  require 1 <= first < leaves.size
  claim every hand: Hand { is_family(leaves, result.family(hand), hand, gauge) }
  claim every hand: Hand { result.family(hand).first == first }

  Net {
    clockwise: family(leaves, first, :clockwise, gauge),
    counterclockwise: family(leaves, first, :counterclockwise, gauge),
  }
}

pub fn Net.pattern(self) -> Pattern {
  claim (result == :irregular) == not (@clockwise.is_regular() and @counterclockwise.is_regular())
  claim if result is :spirals(few, many) {
    few <= many
      and is_permutation([few, many], [@clockwise.spiral_count(), @counterclockwise.spiral_count()])
  }

  claim if @clockwise.has_fork() or @counterclockwise.has_fork() { result == :irregular }

  if not @clockwise.is_regular() or not @counterclockwise.is_regular() { return :irregular }
  (a, b) = (@clockwise.spiral_count(), @counterclockwise.spiral_count())
  :spirals(min(a, b), max(a, b))
}

// The first of the leaves that are counted. They go round the stem in a little over two rows.
pub fn band_start(leaves: [Leaf], gauge: Gauge) -> Size {
  require leaves.size >= 2
  claim 1 <= result and result <= max(1, leaves.size - 6)

  newest = leaves.size - 1
  oldest_neighbor = min(
    nearest(leaves, newest, :clockwise, gauge).to,
    nearest(leaves, newest, :counterclockwise, gauge).to,
  )
  row = newest - oldest_neighbor
  max(1, leaves.size - max(6, 2 * row + 2))
}

// This is rule 3. The net's links join nearest neighbors, none merge, and they make this many
// chains.
spec fn shows_spirals(leaves: [Leaf], net: Net, gauge: Gauge, few: Size, many: Size) -> Bool {
  (one_way, other_way) = (net.clockwise.chain_count(), net.counterclockwise.chain_count())
  few == min(one_way, other_way) and many == max(one_way, other_way) and every hand: Hand {
    is_family(leaves, net.family(hand), hand, gauge) and not net.family(hand).has_fork()
  }
}

pub fn pattern_by(leaves: [Leaf], gauge: Gauge) -> Pattern {
  require leaves.size >= 2
  spec band = net(leaves, band_start(leaves, gauge), gauge)
  claim if result is :spirals(few, many) { shows_spirals(leaves, band, gauge, few, many) }
  claim (result == :irregular) == any hand: Hand { not band.family(hand).is_regular() }

  net(leaves, band_start(leaves, gauge), gauge).pattern()
}

// A honeycomb has three families, so two counts can both be true of it. A plant then keeps the one
// that it had `before`, and its label doesn't flicker.
pub fn pattern_of(leaves: [Leaf], before: Pattern = :too_young) -> Pattern {
  claim (result == :too_young) == (leaves.size < fewest_to_count)
  claim if result is :spirals(_, _) {
    any gauge: Gauge { pattern_by(leaves, gauge) == result }
  }

  claim if leaves.size >= fewest_to_count {
    (result == :irregular) == every gauge: Gauge { pattern_by(leaves, gauge) == :irregular }
  }

  claim if leaves.size >= fewest_to_count and before is :spirals(_, _) {
    (result == before) == any gauge: Gauge { pattern_by(leaves, gauge) == before }
  }

  if leaves.size < fewest_to_count { return :too_young }
  var found = Pattern.irregular
  for gauge in Gauge.all {
    reading = pattern_by(leaves, gauge)
    if reading == :irregular { continue }
    if reading == before { return reading }
    if found == :irregular { found = reading }
  }

  found
}
