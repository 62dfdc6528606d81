// Ways to grow a plant or a garden, which the tests share.
import ./care { Care }
import ./crowding { Leaf, degrees_apart }
import ./garden { Garden }
import ./genes { Genes }
import ./plant { Plant }

// For a test that any plant will do for.
pub fn seedling() -> Plant { Plant.from_seed(Genes { bud: 5, speed: 5 }) }

// A routine has the care for each week from the first. Routines can be joined with `+`.
pub fn weeks_of(count: Size, care: Care = Care {}) -> List<Care> { List.filled(count, care) }

pub fn grown(take plant: Plant, routine: [Care]) -> Plant {
  for care in routine { plant.grow_week(care) }

  plant
}

pub fn grown_from_seed(genes: Genes, routine: [Care]) -> Plant {
  grown(Plant.from_seed(genes), routine)
}

// A garden in which this plant is potted alone, with the id 1, and then has this routine.
pub fn garden_with(take plant: Plant, routine: [Care] = []) -> Garden {
  var garden = Garden()
  _ = garden.pot_up(plant, "")
  for care in routine {
    garden.set_care(1, care)
    garden.pass_week()
  }

  garden
}

// The angle between each of the newest leaves and the one before it.
pub fn latest_angles(leaves: [Leaf], count: Size) -> List<Int> {
  newest = leaves[leaves.size - count - 1..]
  List.filled_by(count, i => degrees_apart(newest[i].angle, newest[i + 1].angle))
}
