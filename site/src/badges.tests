type Reach = Int where 0 <= it <= 87
type Degrees = Int where 0 <= it < 360
type Spirals = List<(Degrees, Reach)> where it.size <= 34
type Picked = List<(Degrees, Reach)> where it.size <= 3

fn badges_on(targets: [(Degrees, Reach)], subject: Subject) -> List<Badge> {
  targets.map(((degrees, reach)) => Badge(polar(F64(degrees), F64(reach) / 100.0), 1, subject))
}

fn expect_apart(badges: [Badge]) {
  for i, badge in badges {
    expect badges[..i].all(other => (badge.at - other.at).distance() > badge.radius + other.radius)
    expect max(badge.at.x.abs(), badge.at.y.abs()) + badge.radius < 1.1
  }
}

test "wherever the targets are, a picked leaf's numbers cover no spiral's, and move none" (
  spirals: Spirals,
  picked: Picked,
) {
  (numbers, leaves) = (badges_on(spirals, :spiral(0, 1)), badges_on(picked, :picked))
  placed = add_badges([], numbers, 1.1)
  badges = add_badges(placed, leaves, 1.1)
  expect badges[..placed.size] == placed
  expect badges.map(badge => badge.target) == (numbers + leaves).map(badge => badge.target)
  expect_apart(badges)
}

test "there's room for 34 numbers on one spot, at the heart or at the rim" {
  target: (Degrees, Reach) = (0, each(0, 87))
  expect_apart(add_badges([], badges_on(List.filled(34, target), :spiral(0, 1)), 1.1))
}
