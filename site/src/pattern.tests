import random
import ./lattices { lattice }

// A lattice with m and n spirals is square when it rises by 7,200 / (m² + n²) for each leaf.
test "lattices have the counts that botanists give them" {
  expect pattern_of(lattice(180.0, rise: 3000)) == :spirals(1, 1)
  expect pattern_of(lattice(90.0, rise: 1800, whorl: 2)) == :spirals(2, 2)
  expect pattern_of(lattice(60.0, rise: 1200, whorl: 3)) == :spirals(3, 3)
  expect pattern_of(lattice(137.5, rise: 212)) == :spirals(3, 5)
  expect pattern_of(lattice(137.5, rise: 81)) == :spirals(5, 8)
  expect pattern_of(lattice(222.5, rise: 31)) == :spirals(8, 13)
  expect pattern_of(lattice(137.5, rise: 12)) == :spirals(13, 21)
  expect pattern_of(lattice(99.5, rise: 111)) == :spirals(4, 7)
  expect pattern_of(lattice(68.75, rise: 106, whorl: 2)) == :spirals(6, 10)
}

test "eleven leaves are too few to count" {
  expect pattern_of([]) == :too_young
  expect pattern_of(lattice(180.0, rise: 3000, size: 11)) == :too_young
  expect pattern_of(lattice(180.0, rise: 3000, size: 12)) == :spirals(1, 1)
}

test "scattered leaves are irregular, whatever they were called last week" {
  var rng = random.new(each(0..200))
  leaves = List.filled_by(80, i => Leaf { angle: rng.below(360), height: i * 81, bud: 900 })
  expect pattern_of(leaves, before: :spirals(5, 8)) == :irregular
}

test "one young leaf out of place makes a plant irregular, but an old one doesn't" {
  var leaves = lattice(137.5, rise: 81)
  leaves[20].angle = (leaves[20].angle + 25) % 360
  expect pattern_of(leaves) == :spirals(5, 8)
  leaves[110].angle = (leaves[110].angle + 25) % 360
  expect pattern_of(leaves) == :irregular
}

test "a honeycomb keeps whichever of its two true counts it had, and no other" {
  honeycomb = lattice(137.2, rise: 48)
  expect pattern_of(honeycomb, before: :spirals(5, 8)) == :spirals(5, 8)
  expect pattern_of(honeycomb, before: :spirals(8, 13)) == :spirals(8, 13)
  expect pattern_of(honeycomb, before: :spirals(4, 7)) is :spirals(5, 8) | :spirals(8, 13)
}
