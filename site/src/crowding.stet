// How older leaves crowd the growing tip, and where that leaves the most room.
//
// The stem is a cylinder that grows upward. Everything here is a whole number, so a plant grows in
// just the same way on every device, and "least crowded" has no rounding in it.
import json { Json }

// A leaf can start at any whole degree round the tip. Degrees run clockwise, as seen from above.
pub const places = 360

// Heights and bud sizes are lengths, of which it takes 7,200 to go round the stem.
pub const length_of_degree = 20

pub type Angle = Int where 0 <= it < places
pub type Height = Int where 0 <= it <= 10_000_000
pub type Bud = Int where 200 <= it <= 5000

// The growing tip: how far up the stem it has got, and how large a bud it makes.
pub data Tip { height: Height, bud: Bud }
pub Tip is Json

// A leaf remembers the tip as it was at the leaf's birth.
pub data Leaf { angle: Angle, height: Height, bud: Bud }
pub Leaf is Json

pub fn Leaf.tip(self) -> Tip { Tip { height: @height, bud: @bud } }

// Closeness falls with the square of the distance, and has this value where two buds just touch.
const touching = 1024

// A leaf that's less close than this, at about 2.6 buds away, isn't felt at all.
const faintest = 150
const closest = 16 * touching

// The crowding from one leaf that just touches the new bud.
pub const touch = (touching - faintest) * (touching - faintest)

// The shorter way round from one angle to another.
pub fn degrees_apart(a: Angle, b: Angle) -> Int {
  claim 0 <= result <= 180
  claim (a + result) % places == b or (b + result) % places == a

  min((a - b).abs(), places - (a - b).abs())
}

fn is_within_reach(leaf: Leaf, tip: Tip) -> Bool {
  2 * (tip.height - leaf.height) <= 3 * (leaf.bud + tip.bud)
}

spec fn squared_distance(leaf: Leaf, tip: Tip, angle: Angle) -> Int {
  (across, down) = (degrees_apart(leaf.angle, angle) * 20, tip.height - leaf.height)
  across * across + down * down
}

// How much one older leaf crowds a bud at this angle.
fn pressure(leaf: Leaf, tip: Tip, angle: Angle) -> Int {
  // A leaf is felt within 2.6 buds, and not beyond 2.62. So the cutoff on height only saves time.
  spec mean_bud = (leaf.bud + tip.bud) / 2
  spec distance = squared_distance(leaf, tip, angle)
  claim result >= 0
  claim if 100 * distance <= 676 * mean_bud * mean_bud { result > 0 }
  claim if 10_000 * distance >= 68_644 * mean_bud * mean_bud { result == 0 }

  if not is_within_reach(leaf, tip) { return 0 }
  across = degrees_apart(leaf.angle, angle) * length_of_degree
  down = tip.height - leaf.height
  size = (leaf.bud + tip.bud) / 2
  closeness = size * size * touching / (across * across + down * down + 1)
  felt = closeness.clamp(faintest, closest) - faintest
  felt * felt
}

// Of two leaves of one size, the nearer never crowds a bud less.
pub proof fn crowding_falls_with_distance(near: Leaf, far: Leaf, tip: Tip, angle: Angle) {
  require near.bud == far.bud
  require squared_distance(near, tip, angle) <= squared_distance(far, tip, angle)
  claim pressure(near, tip, angle) >= pressure(far, tip, angle)

  size = (near.bud + tip.bud) / 2
  (short, long) = (squared_distance(near, tip, angle), squared_distance(far, tip, angle))
  (more, less) = (size * size * touching / (short + 1), size * size * touching / (long + 1))
  (most_felt, least_felt) =
    (more.clamp(faintest, closest) - faintest, less.clamp(faintest, closest) - faintest)
  prove 0 <= least_felt <= most_felt
  prove least_felt * least_felt <= most_felt * most_felt
  if is_within_reach(near, tip) {
    prove pressure(near, tip, angle) == most_felt * most_felt
    prove pressure(far, tip, angle) <= least_felt * least_felt
  }
}

// This is what "crowded" means. It counts every leaf that the plant has ever had.
pub spec fn crowding(leaves: [Leaf], tip: Tip, angle: Angle) -> Int {
  leaves.sum(leaf => pressure(leaf, tip, angle))
}

// No place is less crowded, and no smaller angle ties with it. So only one angle is the roomiest.
pub spec fn is_roomiest(leaves: [Leaf], tip: Tip, angle: Angle) -> Bool {
  (every other in 0..places { crowding(leaves, tip, angle) <= crowding(leaves, tip, other) })
    and every smaller in 0..angle {
      crowding(leaves, tip, angle) < crowding(leaves, tip, smaller)
    }
}

// The crowding at each angle round the tip.
pub fn ring(leaves: [Leaf], tip: Tip) -> List<Int> {
  claim result.size == places
  claim every angle in 0..places { result[angle] == crowding(leaves, tip, angle) }

  var totals = List.filled(places, 0)
  for leaf in leaves {
    if not is_within_reach(leaf, tip) { continue }
    for angle in 0..places { totals[angle] += pressure(leaf, tip, angle) }
  }

  totals
}

pub data Gap { angle: Angle, crowding: Int }

// The least crowded place round the tip. A tie goes to the smallest angle.
pub fn roomiest_gap(leaves: [Leaf], tip: Tip) -> Gap {
  claim is_roomiest(leaves, tip, result.angle)
  claim result.crowding == crowding(leaves, tip, result.angle)

  totals = ring(leaves, tip)
  var best: Angle = 0
  for angle in 1..places {
    if totals[angle] < totals[best] { best = angle }
  }

  Gap { angle: best, crowding: totals[best] }
}
