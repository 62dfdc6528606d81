// Which plants have to be remembered once they've been given away. Forgetting the rest keeps the
// save from growing with every one that goes.
import ./almanac { Almanac }
import ./family { Relative, generations }
import ./pot { Pot }

pub fn forget_unneeded(edit departed: List<Relative>, sill: [Pot?], almanac: Almanac) {
  needed = ids_in_trees(sill, almanac, departed)
  departed.retain(relative => needed.has(relative.id))
}

// The plants that a tree can still show, now or once a recipe is grown again.
fn ids_in_trees(sill: [Pot?], almanac: Almanac, departed: [Relative]) -> List<Int> {
  claim every place in sill {
    every parent in place?.parents.ids() else [] { result.has(parent) }
  }

  var ids = sill.flat_map(place => place?.parents.ids() else [])
  ids.extend(almanac.specimens.filter_map(specimen => specimen.recipe?.plant_id))
  for _ in 1..generations { ids = with_parents(ids, departed) }

  ids
}

// These plants' ids, and their parents'.
fn with_parents(ids: [Int], relatives: [Relative]) -> List<Int> {
  claim every id in ids { result.has(id) }

  ids + relatives.flat_map(child => if ids.has(child.id) { child.parents.ids() } else { [] })
}
