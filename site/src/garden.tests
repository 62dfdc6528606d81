fn seedling() -> Plant { Plant.from_seed(Genes { bud: 5, speed: 5 }) }

test "a ninth plant is refused" {
  var garden = Garden()
  for id in 1..=8 { expect garden.pot_up(seedling(), "") == id }
  expect garden.pot_up(seedling(), "") is none
}

test "each plant grows on its own care" {
  var garden = Garden()
  for _ in 0..2 { _ = garden.pot_up(seedling(), "") }
  garden.set_care(2, Care { light: :shade })
  garden.pass_week()
  expect garden.pot(1)?.plant.weeks[1].care == Care {}
  expect garden.pot(2)?.plant.weeks[1].care == Care { light: :shade }
}

test "a plant goes in the pot that's wanted, unless that's taken" {
  var garden = Garden()
  for _ in 0..2 { _ = garden.pot_up(seedling(), "", wanted: 5) }
  expect garden.sill.map(place => place?.id else 0) == [2, 0, 0, 0, 0, 1, 0, 0]
}

test "a new plant doesn't take a name that's on the sill" {
  var garden = Garden()
  _ = garden.pot_up(seedling(), "")
  garden.rename(1, "Sorrel")
  _ = garden.pot_up(seedling(), "")
  expect garden.pots().map(pot => pot.name) == ["Sorrel", "Wren"]
}

test "only two different plants of six weeks or more can be crossed" {
  var garden = Garden()
  for _ in 0..2 { _ = garden.pot_up(seedling(), "") }
  garden.pass_week()
  _ = garden.pot_up(seedling(), "")
  for _ in 0..5 { garden.pass_week() }
  expect garden.pots().map(pot => garden.partners(pot).map(other => other.id)) == [[2], [1], []]
}

test "each fallen leaf roots once, newest first, and isn't used up when there's no room" {
  var garden = Garden()
  _ = garden.pot_up(seedling(), "")
  for _ in 0..5 { garden.pass_week() }
  expect garden.root_leaf(1) is none
  for _ in 0..7 { garden.pass_week() }
  fallen = garden.pots()[0].fallen_count()
  for id in 2..=8 { expect garden.root_leaf(1) == id }
  expect garden.root_leaf(1) is none
  expect garden.pots()[0].rooted == List.filled_by(7, i => fallen - 1 - i)
  expect garden.pots().all(pot => pot.plant.genes == seedling().genes)
}
