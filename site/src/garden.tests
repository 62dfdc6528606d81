import ./genes { Genes }

fn seedling() -> Plant { Plant.from_seed(Genes { bud: 5, speed: 5 }) }

test "a ninth plant is refused" {
  var garden = Garden()
  for id in 1..=8 { expect garden.pot_up(seedling(), "Fern", "") == id }
  expect garden.pot_up(seedling(), "Fern", "") is none
}

test "each plant grows on its own care" {
  var garden = Garden()
  for _ in 0..2 { _ = garden.pot_up(seedling(), "Fern", "") }
  garden.set_care(2, Care { light: :shade })
  garden.pass_week()
  expect garden.pot(1)?.plant.weeks[1].care == Care {}
  expect garden.pot(2)?.plant.weeks[1].care == Care { light: :shade }
}
