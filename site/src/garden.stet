// The whole windowsill, which is the one value that the page saves, and every change that's made
// to it.
import json { Json }
import unicode
import ./almanac { Almanac, Specimen, keeps_patterns }
import ./ancestors { forget_unneeded }
import ./care { Care }
import ./family { Parents, Relative }
import ./genes { Genes }
import ./names { fresh_name }
import ./pattern { Pattern }
import ./plant { Plant, is_cutting }
import ./pot { Pinch, Pot, has_had_week, has_only_grown, is_on_recipe }

pub const pot_count = 8

pub type Garden {
  pub readonly week: Int,
  pub readonly sill: List<Pot?>,
  pub readonly almanac: Almanac,
  pub readonly next_id: Int,
  // The plants that were given away, as they left.
  departed: List<Relative> = [],
}
  claim @sill.size == pot_count
  // Whatever is done on the sill, a plant that stays on it has only grown.
  claim every method {
    every i in 0..pot_count {
      @sill[i] is none or old @sill[i] is none or has_only_grown(@sill[i], old @sill[i])
    }
  }
  // Only giving away empties a pot, and only the passing of a week changes a plant.
  claim every method except [give_away, pass_week] {
    every i in 0..pot_count {
      old @sill[i] is none or identical(@sill[i]?.plant, (old @sill[i])?.plant)
    }
  }
  // Nothing but rooting a fallen or a pinched leaf changes the record of rooted leaves.
  claim every method except [give_away, root_leaf, pinch_leaf, pot_cutting] {
    every i in 0..pot_count {
      old @sill[i] is none or @sill[i]?.rooted == (old @sill[i])?.rooted
    }
  }
  // Nothing but pinching takes a leaf off, and nothing puts one back.
  claim every method except [give_away, pinch_leaf] {
    every i in 0..pot_count {
      old @sill[i] is none or @sill[i]?.pinched == (old @sill[i])?.pinched
    }
  }
  // No leaf gives two cuttings: a new one uses up a leaf that was unused, and that's for good.
  // Sowing and potting up record whichever parents they're given, and take no leaf.
  claim every method except [pot_up, sow] {
    every i in 0..pot_count {
      if old @sill[i] is none and @sill[i] is some(pot) and pot.parents is :cutting(id, leaf) {
        any j in 0..pot_count { has_used_up(@sill[j], old @sill[j], id, leaf) }
      }
    }
  }
  claim every method {
    every i in 0..pot_count {
      if old @sill[i] is some(before) and @sill[i] is some(after) {
        every leaf in before.rooted { after.rooted.has(leaf) }
      }
    }
  }
  // A leaf comes off only if its cutting is potted.
  claim every method {
    every i in 0..pot_count {
      if old @sill[i] is some(before) and @sill[i] is some(after) {
        every pinch in after.pinched {
          before.pinched.has(pinch) or any j in 0..pot_count {
            old @sill[j] is none and @sill[j]?.parents == :cutting(after.id, pinch.leaf)
          }
        }
      }
    }
  }
  // A plant's parents never change, whatever is renamed or given away.
  claim every method {
    every i in 0..pot_count {
      if old @sill[i] is some(before) and @sill[i] is some(after) {
        after.parents == before.parents
      }
    }
  }
  claim every method except [give_away] { @departed == old @departed }
  // A plant keeps the recipe that it was potted with, and once it stops following, that's for good.
  claim every method {
    every i in 0..pot_count {
      if old @sill[i] is some(before) and @sill[i] is some(after) {
        after.recipe is none or after.recipe == before.recipe
      }
    }
  }
  // Whatever has been found stays in the almanac, even once its plant has gone.
  claim every method { keeps_patterns(@almanac, old @almanac) }
  // An id names just one plant, so nothing that's meant for one is done to another.
  claim every place in @sill {
    if place is some(pot) { pot.id < @next_id }
  }
  // allow(slow-guard): There are only eight pots.
  claim every i, place in @sill {
    every j in 0..i { place is none or @sill[j]?.id != place?.id }
  }

pub Garden is Json

spec fn has_used_up(now: Pot?, earlier: Pot?, id: Int, leaf: Size) -> Bool {
  before = earlier else return false
  after = now else return false
  before.id == id and not before.rooted.has(leaf) and after.rooted.has(leaf)
}

pub fn Garden.new() -> Garden {
  Garden { week: 0, sill: List.filled_by(pot_count, _ => none), almanac: Almanac(), next_id: 1 }
}

pub fn Garden.pot(self, id: Int) -> read Pot? {
  for place in @sill {
    if place is some(pot) and pot.id == id { return pot }
  }

  none
}

// A plant as it is today, or as it left.
pub fn Garden.relative(self, id: Int) -> Relative? {
  if @pot(id) is some(pot) { return pot.as_relative() }
  @departed.first_where(relative => relative.id == id)
}

pub fn Garden.parents_of(self, child: Relative) -> List<Relative> {
  child.parents.ids().filter_map(id => @relative(id))
}

fn Garden.place_of(self, id: Int) -> Size? { @sill.find_where(place => place?.id == id) }

fn Garden.first_empty(self) -> Size? { @sill.find_where(place => place is none) }

pub fn Garden.has_room(self) -> Bool { @sill.any(place => place is none) }

pub fn Garden.pots(self) -> List<Pot> { @sill.filter_map(place => place) }

pub fn Garden.is_growing(self) -> Bool {
  @sill.any(place => place is some(pot) and not pot.plant.is_in_flower())
}

// Uses the `wanted` pot if there's one and it's empty, or else the first that is. Returns the
// plant's id.
pub fn Garden.pot_up(
  edit self,
  take plant: Plant,
  origin: Str,
  wanted: Size? = none,
  parents: Parents = :nobody,
) -> Int? {
  claim (result is none) == not old @has_room()
  claim every i in 0..pot_count { old @sill[i] is none or identical(@sill[i], old @sill[i]) }
  claim if result is some(id) {
    any i in 0..pot_count {
      old @sill[i] is none
        and @sill[i] is some(pot)
        and pot.id == id
        and pot.plant == old plant
        and pot.parents == parents
        and pot.since == @week
        and pot.care == Care { water: :steady, light: :bright }
    }
  }

  first_empty = try @first_empty()
  place = if wanted is some(at) and at < pot_count and @sill[at] is none { at } else { first_empty }
  id = @next_id
  @next_id += 1
  name = fresh_name(id, @pots().map(pot => pot.name))
  @sill[place] = Pot { id, name, origin, parents, since: @week, plant }
  id
}

// Refuses a seed whose parent has just been given away, since it may not have been remembered.
pub fn Garden.sow(
  edit self,
  genes: Genes,
  origin: Str,
  parents: Parents,
  wanted: Size? = none,
) -> Int? {
  if parents.ids().any(id => @pot(id) is none) { return none }
  @pot_up(Plant.from_seed(genes), origin, wanted: wanted, parents: parents)
}

// Pots a fallen leaf of this plant, and returns the cutting's id.
pub fn Garden.root_leaf(edit self, id: Int, leaf: Size) -> Int? {
  spec has_leaf = any place in old @sill {
    place is some(pot) and pot.id == id and pot.can_root(leaf)
  }

  claim (result is not none) == (has_leaf and old @has_room())
  claim if result is none { identical(self, old self) }
  claim every i, place in old @sill {
    place is none or place?.id == id or identical(@sill[i], place)
  }

  claim if result is some(cutting_id) {
    any from in 0..pot_count {
      any to in 0..pot_count {
        old @sill[from] is some(parent)
          and parent.id == id
          and old @sill[to] is none
          and @sill[to] is some(cutting)
          and cutting.id == cutting_id
          and cutting.parents == :cutting(id, leaf)
          and has_rooted(parent, leaf, @sill[from], cutting.plant)
      }
    }
  }

  place = try @place_of(id)
  parent = try @sill[place]
  if not parent.can_root(leaf) { return none }
  @pot_cutting(place, leaf)
}

// Takes a leaf off this plant and pots it, and returns the cutting's id.
pub fn Garden.pinch_leaf(edit self, id: Int, leaf: Size) -> Int? {
  spec has_leaf = any place in old @sill {
    place is some(pot) and pot.id == id and pot.can_pinch(leaf)
  }

  claim (result is not none) == (has_leaf and old @has_room())
  claim if result is none { identical(self, old self) }
  claim every i, place in old @sill {
    place is none or place?.id == id or identical(@sill[i], place)
  }

  // The leaf comes off in this week of the plant's life, and nothing else about the plant changes.
  claim every i, place in old @sill {
    if result is not none and place is some(before) and before.id == id {
      @sill[i] is some(after)
        and after.pinched == before.pinched + [Pinch { leaf, week: before.plant.age() }]
        and identical(after, Pot { ..before, rooted: after.rooted, pinched: after.pinched })
    }
  }

  claim if result is some(cutting_id) {
    any from in 0..pot_count {
      old @sill[from] is some(parent)
        and parent.id == id
        and old @first_empty() is some(to)
        and @sill[to] is some(cutting)
        and cutting.id == cutting_id
        and cutting.parents == :cutting(id, leaf)
        and has_rooted(parent, leaf, @sill[from], cutting.plant)
    }
  }

  place = try @place_of(id)
  parent = try @sill[place]
  if not parent.can_pinch(leaf) { return none }
  cutting_id = try @pot_cutting(place, leaf)
  if edit @sill[place] is some(pot) { pot.pinched.push(Pinch { leaf, week: pot.plant.age() }) }
  cutting_id
}

// Every cutting is potted here, so a leaf gives the same one whether it fell or was pinched off.
fn Garden.pot_cutting(edit self, place: Size, leaf: Size) -> Int? {
  proved require place < pot_count and @sill[place] is some(pot) and not pot.rooted.has(leaf)

  parent = try @sill[place]
  cutting = Plant.from_leaf(parent.plant.genes, parent.plant.stem.leaves[leaf].bud)
  origin = "Rooted from leaf {leaf + 1} of {parent.name}"
  cutting_id = try @pot_up(cutting, origin, parents: :cutting(parent.id, leaf))
  if edit @sill[place] is some(pot) { pot.rooted.push(leaf) }
  cutting_id
}

// The cutting starts from its leaf's bud, and that leaf can't be rooted again.
spec fn has_rooted(parent: Pot, leaf: Size, parent_now: Pot?, cutting: Plant) -> Bool {
  taken = parent.plant.stem.leaves.get(leaf) else return false
  after = parent_now else return false
  is_cutting(cutting, parent.plant.genes, taken.bud) and after.rooted == parent.rooted + [leaf]
}

// Pots a plant that follows the almanac's recipe for this pattern, and returns its id.
pub fn Garden.grow_again(edit self, pattern: Pattern) -> Int? {
  spec kept = old @almanac.specimen(pattern)?.recipe
  claim (result is not none) == (kept is not none and old @has_room())
  claim if result is none { identical(self, old self) }
  claim every i in 0..pot_count { old @sill[i] is none or identical(@sill[i], old @sill[i]) }
  claim if kept is some(recipe) and old @first_empty() is some(place) {
    @sill[place] is some(pot)
      and pot.id == result
      and pot.parents == :recipe(recipe.plant_id)
      and pot.plant == Plant.from_start(recipe.genes, recipe.start)
      and is_on_recipe(pot, recipe, Care {})
  }

  specimen = try @almanac.specimen(pattern)
  recipe = try specimen.recipe
  place = try @first_empty()
  plant = Plant.from_start(recipe.genes, recipe.start)
  origin = "Grown again from {specimen.name}'s recipe"
  id = try @pot_up(plant, origin, wanted: place, parents: :recipe(recipe.plant_id))
  if edit @sill[place] is some(pot) {
    pot.recipe = recipe
    pot.follow_recipe()
  }

  id
}

spec fn is_known(garden: Garden, id: Int) -> Bool {
  (any place in garden.sill { place?.id == id })
    or any relative in garden.departed { relative.id == id }
}

pub fn Garden.give_away(edit self, id: Int) {
  claim every i in 0..pot_count {
    if (old @sill[i])?.id == id { @sill[i] is none } else { identical(@sill[i], old @sill[i]) }
  }

  // Whoever is remembered is just as they left, with the same parents.
  claim every relative in @departed {
    (old @departed).has(relative) or any place in old @sill {
      place is some(pot) and pot.id == id and relative == pot.as_relative()
    }
  }

  // No plant on the sill loses a parent from its tree.
  claim every place in @sill {
    every parent in place?.parents.ids() else [] {
      is_known(self, parent) or not is_known(old self, parent)
    }
  }

  place = @place_of(id) else return
  if @sill[place] is some(pot) { @departed.push(pot.as_relative()) }
  @sill[place] = none
  forget_unneeded(edit @departed, @sill, @almanac)
}

// Different care ends the following of a recipe.
pub fn Garden.set_care(edit self, id: Int, care: Care) {
  claim every i in 0..pot_count {
    if old @sill[i] is some(pot) and pot.id == id and pot.care != care {
      identical(@sill[i], some(Pot { ..pot, care, recipe: none }))
    } else {
      identical(@sill[i], old @sill[i])
    }
  }

  place = @place_of(id) else return
  if edit @sill[place] is some(pot) and pot.care != care {
    pot.care = care
    pot.recipe = none
  }
}

// A blank name is ignored.
pub fn Garden.rename(edit self, id: Int, name: Str) {
  claim every i in 0..pot_count {
    if old @sill[i] is some(before) and before.id == id and @sill[i] is some(after) {
      identical(after, Pot { ..before, name: after.name })
    } else {
      identical(@sill[i], old @sill[i])
    }
  }

  place = @place_of(id) else return
  trimmed = unicode.trim(name)
  if edit @sill[place] is some(pot) and not trimmed.is_empty() { pot.name = trimmed }
}

// Returns the specimens that are new to the almanac.
pub fn Garden.pass_week(edit self) -> ignorable List<Specimen> {
  claim every i in 0..pot_count { has_had_week(@sill[i], old @sill[i]) }

  known = @almanac.specimens.size
  @week += 1
  for i in 0..pot_count {
    if edit @sill[i] is some(pot) {
      pot.pass_week()
      @almanac.record(pot.plant, pot.id, pot.name)
    }
  }

  @almanac.specimens[known..]
}
