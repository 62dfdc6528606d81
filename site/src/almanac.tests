import ./care { Care }

// This plant is irregular in week 6, and has 5 + 8 spirals from week 7.
test "a pattern goes in once it has held for three weeks, and the longest run is kept" {
  var almanac = Almanac(), plant = Plant.from_seed(Genes { bud: 2, speed: 9 })
  for week in 1..=12 {
    plant.grow_week(Care {})
    almanac.record(plant, "Elder")
    expect almanac.specimens.map(specimen => specimen.pattern)
      == if week < 9 { [] } else { [:spirals(5, 8)] }
  }

  var younger = Plant.from_seed(plant.genes)
  for _ in 0..10 { younger.grow_week(Care {}) }
  almanac.record(younger, "Younger")
  expect almanac.specimens.map(specimen => (specimen.name, specimen.weeks_held)) == [("Elder", 6)]
}

test "a count that isn't in the catalog is an oddity" {
  var almanac = Almanac(), plant = Plant.from_seed(Genes { bud: 3, speed: 6 })
  for _ in 0..20 { plant.grow_week(Care {}) }
  almanac.record(plant, "Odd")
  expect almanac.oddities().map(specimen => specimen.pattern) == [:spirals(5, 6)]
  expect almanac.found_count() == 0
}

test "a plant that only matches the longest run doesn't take the portrait, and one that beats it does" {
  var almanac = Almanac(), plant = Plant.from_seed(Genes { bud: 2, speed: 9 })
  for _ in 0..10 { plant.grow_week(Care {}) }
  almanac.record(plant, "First")
  almanac.record(plant, "Second")
  expect almanac.specimens.map(specimen => specimen.name) == ["First"]
  plant.grow_week(Care { light: :full_sun })
  almanac.record(plant, "Third")
  [portrait] = almanac.specimens else panic("one pattern has one place")
  expect (portrait.name, portrait.weeks_held, portrait.light) == ("Third", 5, :full_sun)
  expect portrait.leaves.last() == plant.stem.leaves.last()
}
