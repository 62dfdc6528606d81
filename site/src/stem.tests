import ./growing { latest_angles }

fn stem_at_pace(bud: Bud, speed: Speed, weeks: Int) -> Stem {
  var stem = Stem.sprout(4000, 2)
  for _ in 0..weeks { stem.grow_week(Pace { bud, speed }) }

  stem
}

expect Stem.sprout(4000, 2).leaves.map(leaf => leaf.angle) == [0, 180]

test "large buds fall into two ranks" {
  expect latest_angles(stem_at_pace(3300, 60, weeks: 8).leaves, 12).all(angle => angle >= 175)
}

test "middling buds on a slow tip come in opposite pairs, each across the last" {
  angles = latest_angles(stem_at_pace(2300, 35, weeks: 12).leaves, 12)

  // The second leaf of a pair comes a beat after the first, so it's a little off true.
  expect angles.count(angle => 168 <= angle <= 180) == 6
  expect angles.count(angle => 90 <= angle <= 102) == 6
}

test "small buds on a fast tip find the golden angle of 137.5°, though no rule names it" {
  expect latest_angles(stem_at_pace(600, 100, weeks: 16).leaves, 12)
    .all(angle => 134 <= angle <= 141)
}

test "a faster tip makes more leaves" {
  expect stem_at_pace(1200, 90, weeks: 6).leaves.size
    > 2 * stem_at_pace(1200, 30, weeks: 6).leaves.size
}

test "whatever the pace, earlier leaves stay put and later ones are higher" (a: Pace, b: Pace) {
  var stem = Stem.sprout(a.bud, 1)
  stem.grow_week(a)
  before = copy stem.leaves
  stem.grow_week(b)
  expect stem.leaves[..before.size] == before
  expect every i in 1..stem.leaves.size { stem.leaves[i - 1].height < stem.leaves[i].height }
}

// A bud of 2,000 changes by at most 2,000 × 3,500 / 168,000 = 41 in a beat, and a tip at speed 78
// rises by its bud's square over 10,000.
test climb {
  Tip { height: 50, bud: 2000 }, Pace { bud: 2000, speed: 78 } => Tip { height: 450, bud: 2000 }
  Tip { height: 50, bud: 2000 }, Pace { bud: 4000, speed: 78 } => Tip { height: 466, bud: 2041 }
  Tip { height: 50, bud: 2000 }, Pace { bud: 1000, speed: 78 } => Tip { height: 433, bud: 1959 }
  Tip { height: 50, bud: 2000 }, Pace { bud: 1990, speed: 78 } => Tip { height: 446, bud: 1990 }
  Tip { height: 50, bud: 200 }, Pace { bud: 200, speed: 1 }    => Tip { height: 51, bud: 200 }
}

test "a tip with room makes a leaf at each of its 14 chances, and a crowded one waits" {
  // Buds this small leave room all round the stem, and the tip rises by 1 at each beat.
  var roomy = Stem.sprout(200, 1)
  roomy.grow_week(Pace { bud: 200, speed: 1 })
  expect roomy.leaves.map(leaf => Int(leaf.height)) == List.filled_by(15, i => i)

  var crowded = Stem.sprout(4000, 2)
  crowded.grow_week(Pace { bud: 4000, speed: 1 })
  expect crowded.leaves.size == 2 and crowded.tip.height == 14 * 20
}
