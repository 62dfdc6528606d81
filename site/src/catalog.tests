import ./care { Care }
import ./genes { Genes, Level }
import ./growing { garden_with }
import ./plant { Plant }

// A way to follow a hint. `later` is the care from week 13.
data Attempt {
  bud: Level,
  speed: Level,
  care: Care = Care {},
  later: Care? = none,
  is_cutting: Bool = false,
}

const wet = Care { water: :generous }
const dry_sun = Care { water: :sparse, light: :full_sun }

fn attempt_at(entry: Wanted) -> Attempt {
  match (entry.few, entry.many) {
    (1, 1) => Attempt { bud: 9, speed: 5 }
    (2, 2) => Attempt { bud: 7, speed: 2 }
    (3, 3) => Attempt { bud: 5, speed: 4, care: wet }
    (4, 4) => Attempt { bud: 4, speed: 2, care: wet }
    (5, 5) => Attempt { bud: 3, speed: 4, care: wet }
    (1, 2) => Attempt { bud: 7, speed: 4, care: Care { water: :generous, light: :shade } }
    (2, 3) => Attempt { bud: 6, speed: 7 }
    (3, 5) => Attempt { bud: 5, speed: 7 }
    (5, 8) => Attempt { bud: 3, speed: 8 }
    (8, 13) => Attempt { bud: 2, speed: 9, care: Care { light: :full_sun } }
    (13, 21) => Attempt { bud: 1, speed: 9, care: dry_sun }
    (2, 4) => Attempt { bud: 6, speed: 1, care: Care { water: :generous, light: :full_sun } }
    (4, 6) => Attempt { bud: 5, speed: 1 }
    (6, 10) => Attempt { bud: 3, speed: 1 }
    (10, 16) => Attempt { bud: 1, speed: 1 }
    (1, 3) => Attempt {
      bud: 6,
      speed: 6,
      care: dry_sun,
      later: Care { water: :sparse, light: :shade },
    }
    (3, 4) => Attempt { bud: 5, speed: 5 }
    (4, 7) => Attempt { bud: 3, speed: 8, care: wet, is_cutting: true }
    (7, 11) => Attempt { bud: 3, speed: 9, care: Care { light: :full_sun }, is_cutting: true }
    else => panic("this pattern's hint hasn't been tried")
  }
}

test "every pattern in the catalog can be grown by following its hint" {
  entry = catalog[each(0..19)]
  expect catalog.size == 19
  way = attempt_at(entry)
  var garden = garden_with(Plant.from_seed(Genes { bud: way.bud, speed: way.speed })), id = 1
  if way.is_cutting {
    for _ in 0..20 { garden.pass_week() }
    leaf = garden.pots()[0].leaf_to_root() else panic("no leaf has fallen")
    id = garden.root_leaf(1, leaf) else panic("it didn't root")
    garden.give_away(1)
  }

  for week in 1..=32 {
    garden.set_care(id, if week < 13 { way.care } else { way.later else way.care })
    garden.pass_week()
  }

  expect garden.almanac.specimen(entry.pattern()) is not none
}
