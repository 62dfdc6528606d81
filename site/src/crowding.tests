const tip = Tip { height: 10_000, bud: 2000 }

fn leaf_at(angle: Angle, below: Int = 0) -> Leaf {
  Leaf { angle, height: tip.height - below, bud: tip.bud }
}

expect degrees_apart(350, 10) == 20 and degrees_apart(10, 190) == 180

test "a second leaf goes opposite the first" {
  expect roomiest_gap([leaf_at(77)], tip).angle == 257
  expect roomiest_gap([leaf_at(300)], tip).angle == 120
}

test "a leaf goes in the middle of the wider gap, even where that spans 0°" {
  expect roomiest_gap([leaf_at(110), leaf_at(250)], tip).angle == 0
  expect roomiest_gap([leaf_at(20), leaf_at(300)], tip).angle == 160
}

test "a leaf keeps further from a young leaf than from an old one" {
  angle = roomiest_gap([leaf_at(180, below: 1500), leaf_at(0, below: 200)], tip).angle
  expect 90 < degrees_apart(angle, 0) < 180
}

test "crowding falls with distance, down to nothing" {
  // At 100° the buds just touch, and at 141° they're half as close.
  totals = ring([leaf_at(0)], tip)
  expect totals[100] == (1023 - 150) * (1023 - 150)
  expect totals[141] == (515 - 150) * (515 - 150)
  expect every angle in 1..=180 { totals[angle] <= totals[angle - 1] }
  expect ring([leaf_at(0, below: 5300)], tip).all(total => total == 0)
}

test "a tie goes to the smallest angle" {
  expect roomiest_gap([], tip).angle == 0
  expect roomiest_gap([leaf_at(0), leaf_at(180)], tip).angle == 90
  expect roomiest_gap([leaf_at(100), leaf_at(280)], tip).angle == 10
}

test "the size of a leaf's bud counts as much as the new one's" {
  // Buds of 1,000 and 2,000 just touch at 1,500 apart: 45° round the stem is 900, and 1,200 down.
  small = Leaf { angle: 0, height: tip.height - 1200, bud: 1000 }
  expect ring([small], tip)[45] == (1023 - 150) * (1023 - 150)
}

test "crowding stops rising within a quarter of a bud" {
  totals = ring([leaf_at(0)], tip)
  expect totals[0] == (16_384 - 150) * (16_384 - 150)
  expect totals[24] == totals[0] and totals[26] < totals[0]
}
