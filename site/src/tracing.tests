import ./care { Care }
import ./genes { Genes }
import ./lattices { lattice }

test "a golden lattice has five spirals one way and eight the other, out to the oldest leaf held" {
  tracing = tracing_of(lattice(137.5, rise: 81), :spirals(5, 8), 40)
  ends = tracing.family(:counterclockwise).map(spiral => Int(spiral.links[0].from))
  expect ends == [42, 45, 40, 43, 46, 41, 44, 47].sorted_by(leaf => F64(leaf * 275 % 720))
  expect tracing.family(:clockwise).map(spiral => Int(spiral.links.size)) == [16, 16, 16, 16, 16]
  expect tracing.hands() == [:clockwise, :counterclockwise]
  expect tracing.neighbors_of(100).keys() == [95, 92]
}

test "the spirals stop where older leaves break the pattern" {
  var leaves = lattice(137.5, rise: 81)
  leaves[60].angle = (leaves[60].angle + 25) % 360
  for spiral in tracing_of(leaves, :spirals(5, 8), 40).family(:clockwise) {
    expect 61 < spiral.links[0].from < 75
  }
}

test "pairs stand in four ranks, and spirals in none" {
  leaves = lattice(90.0, rise: 1800, whorl: 2, size: 24)
  ranks = tracing_of(leaves, :spirals(2, 2), 8).ranks()
  expect ranks.map(rank => rank.links.map(link => Int(leaves[link.from].angle)))
    == [[0, 0, 0, 0], [90, 90, 90, 90], [180, 180, 180, 180], [270, 270, 270, 270]]
  expect tracing_of(lattice(137.5, rise: 81), :spirals(5, 8), 40).ranks().is_empty()
}

test "in every week, what's traced agrees with the label" (genes: Genes, first: Care, then: Care) {
  var plant = Plant.from_seed(genes)
  for week in 1..=14 {
    plant.grow_week(if week < 9 { first } else { then })
    fallen = plant.fallen_by(week)
    tracing = tracing_in(plant, week)
    match plant.pattern() {
      :too_young => expect tracing == :nothing
      :irregular => expect tracing is :tangle(_)
      :spirals(few, many) => {
        expect tracing.hands().map(hand => tracing.family(hand).size) == [few, many]
        for hand in Hand.all { expect_all_leaves_once(tracing.family(hand), plant, fallen) }
      }
    }
  }
}

// The spirals share out the youngest leaves between them, and each has one that can still be seen.
fn expect_all_leaves_once(spirals: [Spiral], plant: Plant, fallen: Size) {
  traced = spirals.flat_map(spiral => spiral.links.map(link => Int(link.from))).sorted()
  expect traced == List.filled_by(traced.size, i => plant.stem.leaves.size - traced.size + i)
  expect spirals.all(spiral => spiral.links.any(link => link.from >= fallen))
}
