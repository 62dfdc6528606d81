import ./crowding
import ./lattices { lattice }

fn leaf(angle: crowding.Angle, height: crowding.Height) -> Leaf { Leaf { angle, height, bud: 900 } }

test "a leaf's neighbors are found on each side, across 0°" {
  leaves = [leaf(20, 0), leaf(330, 100), leaf(170, 900), leaf(355, 1000)]
  expect nearest(leaves, 3, :clockwise, :plain) == Link { from: 3, to: 0, degrees: 25, drop: 1000 }
  expect nearest(leaves, 3, :counterclockwise, :plain)
    == Link { from: 3, to: 1, degrees: 25, drop: 900 }
}

test "a leaf that's straight below is on neither side" {
  leaves = [leaf(0, 0), leaf(180, 500), leaf(0, 1000)]
  expect nearest(leaves, 2, each(:clockwise, :counterclockwise), :plain).to == 1
}

test "at the golden angle, neighbors are Fibonacci numbers apart" {
  leaves = lattice(137.5, rise: 81)
  clockwise = family(leaves, 50, :clockwise, :plain)
  counterclockwise = family(leaves, 50, :counterclockwise, :plain)
  expect clockwise.links.all(link => link.from - link.to == 5)
  expect counterclockwise.links.all(link => link.from - link.to == 8)
  expect (clockwise.spiral_count(), counterclockwise.spiral_count()) == (5, 8)
  expect clockwise.is_regular() and counterclockwise.is_regular()
}

fn link(from: Size, to: Size, degrees: Int = 50) -> Link { Link { from, to, degrees, drop: 0 } }

test "links that merge aren't spirals" {
  expect Family { first: 2, links: [link(2, 0), link(3, 1), link(4, 2)] }.is_regular()
  expect not Family { first: 2, links: [link(2, 0), link(3, 1), link(4, 1)] }.is_regular()
}

test "links of very different lengths aren't spirals" {
  expect Family { first: 2, links: [link(2, 0, degrees: 33), link(3, 1, degrees: 67)] }.is_regular()
  expect not Family {
    first: 2,
    links: [link(2, 0, degrees: 32), link(3, 1, degrees: 68)],
  }.is_regular()
}

test "chains of different lengths count once each" {
  // The chains are 3, 5, 6 and 8, then 4 alone, and then 7 alone.
  links = [link(3, 1), link(4, 0), link(5, 3), link(6, 5), link(7, 2), link(8, 6)]
  expect Family { first: 3, links }.spiral_count() == 3
}

test "of two neighbors that are equally near, the younger is linked" {
  // One is 300 across and 400 down, and the other 400 across and 300 down.
  leaves = [leaf(15, 600), leaf(20, 700), leaf(0, 1000)]
  expect nearest(leaves, 2, :clockwise, :plain).to == 1
}
