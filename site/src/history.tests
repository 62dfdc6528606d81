import random
import ./care { Light, Water }
import ./growing { grown, grown_from_seed, weeks_of }
import ./plant { Plant }

const usual = Care {}
const wet = Care { water: :generous }

test "the fourth change back can be the cause" {
  routine = weeks_of(8) + [wet, usual, wet, Care { water: :generous, light: :shade }]
  plant = grown_from_seed(Genes { bud: 3, speed: 5 }, routine)
  expect plant.pattern() == :irregular
  expect plant.weeks[12].cause == Cause { week: 9, otherwise: :spirals(5, 8) }
}

test "potting day counts among the last four changes, until it's the fifth" {
  (sunny, dry) = (Care { light: :full_sun }, Care { water: :sparse, light: :full_sun })
  weeks = grown_from_seed(Genes { bud: 9, speed: 5 }, [sunny, dry, sunny, dry, sunny]).weeks
  expect weeks[2].pattern == :irregular
  expect weeks[2].cause == Cause { week: 2, otherwise: :spirals(2, 2) }
  expect weeks[4].pattern != :spirals(2, 2) and weeks[5].pattern == :spirals(2, 2)
  expect weeks[5].cause is none

  // Potting day's twin would have shown a difference, had it been tried.
  expect grown_from_seed(Genes { bud: 9, speed: 5 }, weeks_of(5)).pattern() == :spirals(1, 1)
}

test "water that only brings on the twelfth leaf sooner hasn't changed the pattern" {
  genes = Genes { bud: 9, speed: 2 }
  (watered, twin) =
    (grown_from_seed(genes, [usual, wet, wet]), grown_from_seed(genes, [usual, usual, usual]))
  expect watered.weeks[2].pattern == :spirals(1, 1) and twin.weeks[2].pattern == :too_young
  expect watered.pattern() == :spirals(1, 1) and twin.pattern() == :spirals(1, 1)
  expect watered.weeks.all(week => week.cause is none)
}

// Rule 5, done the slow way. Each twin is grown from potting day, so no stem is wound back.
fn cause_by_repotting(start: Plant, routine: [Care], pattern: Pattern) -> Cause? {
  before = [Care { water: :steady, light: :bright }] + routine
  changes = List.filled_by(routine.size, i => i).filter(i => routine[i] != before[i])
  for i in changes.reversed()[..min(4, changes.size)] {
    twin = grown(start, routine[..i] + List.filled(routine.size - i, before[i]))
    if twin.stem.leaves.size < 12 { continue }
    if twin.pattern() != pattern { return Cause { week: i + 1, otherwise: twin.pattern() } }
  }

  none
}

test "under restless care, every cause is the one that twins grown from potting day give" {
  set_time_limit(120s)
  var rng = random.new(each(0..40)), care = usual
  genes = Genes { bud: rng.between(2, 9), speed: rng.between(1, 9) }
  routine = List.filled_by(14, _ => {
    if rng.chance(0.5) { care.water = Water.all[rng.below(3)] }
    if rng.chance(0.2) { care.light = Light.all[rng.below(3)] }
    care
  })

  for start in [Plant.from_seed(genes), Plant.from_leaf(genes, rng.between(350, 4500))] {
    weeks = grown(start, routine).weeks
    for week in 1..weeks.size {
      pattern = weeks[week].pattern
      is_new = pattern != weeks[week - 1].pattern
      expect weeks[week].cause
        == if is_new { cause_by_repotting(start, routine[..week], pattern) } else { none }
    }
  }
}
