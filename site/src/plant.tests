import ./growing { grown_from_seed, weeks_of }
import ./history { Cause }

const sunny = Care { light: :full_sun }

test "genes alone give ranks, pairs or spirals" {
  expect grown_from_seed(Genes { bud: 9, speed: 5 }, weeks_of(12)).pattern() == :spirals(1, 1)
  expect grown_from_seed(Genes { bud: 7, speed: 2 }, weeks_of(12)).pattern() == :spirals(2, 2)
  expect grown_from_seed(Genes { bud: 5, speed: 7 }, weeks_of(12)).pattern() == :spirals(3, 5)
}

test "a plant whose care never changed has nothing to blame" {
  plant = grown_from_seed(Genes { bud: 2, speed: 9 }, weeks_of(20))
  expect plant.weeks.all(week => week.cause is none)
}

test "a new pattern is traced to the week that the care changed" {
  plant = grown_from_seed(Genes { bud: 2, speed: 9 }, weeks_of(10) + weeks_of(8, care: sunny))
  expect plant.weeks[10].pattern == :spirals(5, 8) and plant.pattern() == :spirals(8, 13)
  first_week = plant.weeks.first_where(week => week.pattern == :spirals(8, 13))
    else panic("it has no such week")
  expect first_week.cause == Cause { week: 11, otherwise: :spirals(5, 8) }
}

test "a later change that made no difference isn't blamed" {
  wet = Care { water: :generous, light: :full_sun }
  plant = grown_from_seed(
    Genes { bud: 9, speed: 3 },
    weeks_of(8) + weeks_of(1, care: sunny) + weeks_of(6, care: wet),
  )
  expect plant.weeks[9].pattern == :irregular and plant.weeks[10].pattern == :spirals(2, 2)
  expect plant.weeks[10].cause == Cause { week: 9, otherwise: :spirals(1, 1) }
}

// The twins here are grown from seed, and so don't rely on winding a stem back.
test "a cause's other pattern is what a twin on the old care really grows" (
  genes: Genes,
  first: Care,
  second: Care,
) {
  plant = grown_from_seed(genes, weeks_of(5, care: first) + weeks_of(5, care: second))
  (twin, untended) =
    (grown_from_seed(genes, weeks_of(10, care: first)), grown_from_seed(genes, weeks_of(10)))
  for week in 1..=10 {
    (now, other) = (plant.weeks[week].pattern, twin.weeks[week].pattern)
    (is_new, usual) = (now != plant.weeks[week - 1].pattern, untended.weeks[week].pattern)
    if is_new and now != other and other != :too_young {
      expect plant.weeks[week].cause == Cause { week: 6, otherwise: other }
    } else if is_new and now != usual and usual != :too_young {
      expect plant.weeks[week].cause == Cause { week: 1, otherwise: usual }
    } else {
      expect plant.weeks[week].cause is none
    }
  }
}

test "a plant flowers after a year, even at the fastest pace, and then stays as it is" {
  care = Care { water: :generous, light: :shade }
  var plant = grown_from_seed(Genes { bud: 9, speed: 9 }, weeks_of(51, care: care))
  expect not plant.is_in_flower()
  plant.grow_week(care)
  expect plant.is_in_flower()
  flowering = copy plant
  plant.grow_week(sunny)
  expect plant == flowering
}

test "a cutting starts from a single leaf" {
  cutting = Plant.from_leaf(Genes { bud: 3, speed: 5 }, 700)
  expect cutting.stem.leaves.size == 1 and cutting.stem.tip.bud == 1400
  expect Plant.from_leaf(cutting.genes, 3000).stem.tip.bud == 4000
}

test "looking back at a week shows the plant as it stood then" (
  genes: Genes,
  first: Care,
  then: Care,
) {
  var plant = Plant.from_seed(genes), seen: List<Plant> = [plant]
  for week in 1..=10 {
    plant.grow_week(if week < 6 { first } else { then })
    seen.push(plant)
  }

  for age, earlier in seen {
    week = plant.weeks[age]
    expect plant.weeks[..age + 1] == earlier.weeks
    expect plant.stem.as_it_was(week.leaf_count, week.tip) == earlier.stem
  }

  for leaf in 0..plant.stem.leaves.size {
    expect plant.birth_week(leaf) == seen.find_where(earlier => leaf < earlier.stem.leaves.size)
  }
}
