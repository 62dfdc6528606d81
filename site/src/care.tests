expect pace(Genes { bud: 3, speed: 5 }, Care {}) == Pace { bud: 760, speed: 60 }

expect pace(Genes { bud: 9, speed: 9 }, Care { water: :generous, light: :shade })
  == Pace { bud: 4547, speed: 140 }

test "more water is always faster, and more light always makes smaller buds" {
  genes = Genes { bud: each(1..10), speed: each(1..10) }
  speeds = Water.all.map(water => pace(genes, Care { water }).speed)
  buds = Light.all.map(light => pace(genes, Care { light }).bud)
  expect speeds[0] < speeds[1] < speeds[2]
  expect buds[0] > buds[1] > buds[2]
}
