// A stem is the record of every leaf that a plant has made, oldest first. Only this file can change
// one, so the rules below hold for every plant on the page.
import json { Json }
import ./crowding { Angle, Bud, Leaf, Tip, is_roomiest, places, roomiest_gap }

// The tip rests after each leaf, so it has this many chances a week to make one.
pub const beats_in_week = 14

// A bud needs a gap that's no more crowded than it would be by three leaves touching it.
const most_crowding = 3 * crowding.touch

// What the tip is doing: the size that its buds are heading for, and how fast it climbs.
pub data Pace { bud: Bud, speed: Speed }
pub type Speed = Int where 1 <= it <= 150

pub type Stem { pub readonly leaves: List<Leaf>, pub readonly tip: Tip }
  claim every method { has_grown_from(@leaves, old @leaves) }
  claim every pub method {
    any pace: Pace { is_week_on(self, old self, pace) }
  }

pub Stem is Json

// The earlier leaves are all still there in their birth order, and each later one took the least
// crowded place among the leaves that came before it.
pub spec fn has_grown_from(now: [Leaf], earlier: [Leaf]) -> Bool {
  earlier.size <= now.size
    and now[..earlier.size] == earlier
    and every i in earlier.size..now.size { is_roomiest(now[..i], now[i].tip(), now[i].angle) }
}

// A stem with its first leaves, which all start together.
pub fn Stem.sprout(bud: Bud, leaf_count: Size) -> Stem {
  claim has_grown_from(result.leaves, []) and result.leaves.size == leaf_count
  claim result.tip == Tip { height: 0, bud }
  claim every leaf in result.leaves { leaf.tip() == result.tip }

  var stem = Stem { leaves: [], tip: Tip { height: 0, bud } }
  for _ in 0..leaf_count { stem.add_leaf(roomiest_gap(stem.leaves, stem.tip).angle) }

  stem
}

// This is all of rule 1. The tip climbed through a week's beats, and made just the leaves that it
// should have, where it was at the time.
pub spec fn is_week_on(now: Stem, earlier: Stem, pace: Pace) -> Bool {
  tips = tips_in_week(earlier.tip, pace)
  now.tip == tips.last() and took_every_chance(now.leaves, earlier.leaves, tips)
}

// At each of these tips in turn, a leaf was born in the roomiest gap if any place had room, and
// none was born otherwise.
spec fn took_every_chance(now: [Leaf], earlier: [Leaf], tips: [Tip]) -> Bool {
  tip = tips.last() else return now == earlier
  tips_before = tips[..tips.size - 1]
  if not has_room(now, tip) and took_every_chance(now, earlier, tips_before) { return true }
  newest = now.last() else return false
  older = now[..now.size - 1]
  has_room(older, tip)
    and newest.tip() == tip
    and is_roomiest(older, tip, newest.angle)
    and took_every_chance(older, earlier, tips_before)
}

spec fn has_room(leaves: [Leaf], tip: Tip) -> Bool {
  any angle in 0..places { crowding.crowding(leaves, tip, angle) <= 3 * crowding.touch }
}

pub fn Stem.grow_week(edit self, pace: Pace) {
  claim has_grown_from(@leaves, old @leaves) and is_week_on(self, old self, pace)

  tips = tips_in_week(@tip, pace)
  for beat, tip in tips {
    invariant took_every_chance(@leaves, old @leaves, tips[..beat])
    invariant beat == 0 or @tip == tips[beat - 1]

    @tip = tip
    gap = roomiest_gap(@leaves, @tip)
    if gap.crowding <= most_crowding { @add_leaf(gap.angle) }
  }
}

// A copy of the stem as it was when it had this many leaves and this tip.
pub fn Stem.as_it_was(self, leaf_count: Size, tip: Tip) -> Stem {
  require leaf_count <= @leaves.size
  claim result.leaves == @leaves[..leaf_count] and result.tip == tip

  Stem { leaves: @leaves[..leaf_count], tip }
}

fn Stem.add_leaf(edit self, angle: Angle) {
  proved require is_roomiest(@leaves, @tip, angle)

  @leaves.push(Leaf { angle, height: @tip.height, bud: @tip.bud })
}

// Where the tip is at each of its chances in the coming week.
fn tips_in_week(start: Tip, pace: Pace) -> List<Tip> {
  claim result.size == 14 and result[0] == climb(start, pace)
  claim every beat in 1..14 { result[beat] == climb(result[beat - 1], pace) }

  var tips = List<Tip>(), tip = start
  for _ in 0..beats_in_week {
    tip = climb(tip, pace)
    tips.push(tip)
  }

  tips
}

// The tip after one beat. A slow tip waits for room, so gaps on opposite sides can open together
// and leaves come in pairs. A fast one has moved on before its next leaf, which favors single
// spirals.
fn climb(tip: Tip, pace: Pace) -> Tip {
  claim result.height > tip.height
  claim min(tip.bud, pace.bud) <= result.bud <= max(tip.bud, pace.bud)
  claim result.bud != tip.bud or tip.bud == pace.bud

  // Buds change by about a fifth to a half in a week, and large ones change fastest.
  step = max(1, tip.bud * (tip.bud + 1500) / (12_000 * beats_in_week))
  bud = pace.bud.clamp(tip.bud - step, tip.bud + step)

  // A leaf takes up an area of stem, so going by the bud's square keeps the leaves coming at much
  // the same rate whatever their size.
  rise = max(1, bud * bud * pace.speed / 780_000)
  Tip { height: tip.height + rise, bud }
}
