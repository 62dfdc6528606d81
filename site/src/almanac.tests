import ./care { Care }
import ./growing { grown_from_seed, weeks_of }

// This plant is irregular in week 6, and has 5 + 8 spirals from week 7.
test "a pattern goes in once it has held for three weeks, and the longest run is kept" {
  var almanac = Almanac(), plant = Plant.from_seed(Genes { bud: 2, speed: 9 })
  for week in 1..=12 {
    plant.grow_week(Care {})
    almanac.record(plant, 1, "Elder")
    expect almanac.specimens.map(specimen => specimen.pattern)
      == if week < 9 { [] } else { [:spirals(5, 8)] }
  }

  almanac.record(grown_from_seed(plant.genes, weeks_of(10)), 2, "Younger")
  expect almanac.specimens.map(specimen => (specimen.name, specimen.weeks_held)) == [("Elder", 6)]
}

test "a count that isn't in the catalog is an oddity" {
  var almanac = Almanac()
  almanac.record(grown_from_seed(Genes { bud: 3, speed: 6 }, weeks_of(20)), 1, "Odd")
  expect almanac.oddities().map(specimen => specimen.pattern) == [:spirals(5, 6)]
  expect almanac.found_count() == 0
}

test "a plant that only matches the longest run doesn't take the portrait, and one that beats it does" {
  var almanac = Almanac(), plant = grown_from_seed(Genes { bud: 2, speed: 9 }, weeks_of(10))
  almanac.record(plant, 1, "First")
  almanac.record(plant, 2, "Second")
  expect almanac.specimens.map(specimen => specimen.name) == ["First"]
  expect almanac.specimens[0].recipe == Recipe.of(plant, 1)
  plant.grow_week(Care { light: :full_sun })
  almanac.record(plant, 3, "Third")
  [portrait] = almanac.specimens else panic("one pattern has one place")
  expect (portrait.name, portrait.weeks_held, portrait.light) == ("Third", 5, :full_sun)
  expect portrait.leaves.last() == plant.stem.leaves.last()
  expect portrait.recipe == Recipe.of(plant, 3)
}

test "an entry with no recipe goes to a hold of three weeks, even in flower, but not to one of two" {
  age = each(8, 9, 52)
  plant = grown_from_seed(Genes { bud: 2, speed: 9 }, weeks_of(age))
  var almanac = Almanac { specimens: [Specimen { ..portrait(plant, 1, "Old", 50), recipe: none }] }
  almanac.record(plant, 2, "New")
  expect almanac.specimens.map(
    entry => (entry.name, entry.weeks_held, entry.recipe?.care.size else 0)
  ) == if age == 8 { [("Old", 50, 0)] } else { [("New", age - 6, age)] }
}
