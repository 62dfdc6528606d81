// One plant on the sill: its name, its care, and what has become of its leaves.
import json { Json }
import ./care { Care }
import ./family { Parents, Relative }
import ./plant { Plant, is_week_older }
import ./recipe { Recipe }
import ./rosette { Blade, Rosette }
import ./stem { has_grown_from }

// `week` is the plant's age when the leaf was pinched off.
pub data Pinch { leaf: Size, week: Size }
pub Pinch is Json

pub data Pot {
  id: Int,
  name: Text,
  origin: Text,
  parents: Parents = :nobody,
  // The garden's week when this was potted.
  since: Int,
  // What the plant will get in the coming week.
  care: Care = Care {},
  plant: Plant,
  // The leaves that have been rooted, whether they fell or were pinched off.
  rooted: List<Size> = [],
  pinched: List<Pinch> = [],
  // Its own copy of the recipe that it's following.
  recipe: Recipe? = none,
}

pub Pot is Json

pub fn Pot.fallen_count(self) -> Size { @plant.fallen_by(@plant.age()) }

// The plant as it's drawn in this week of its life. `drawn_age` is behind that while the picture
// catches up, but a leaf that's pinched off loses its blade at once.
pub fn Pot.rosette(self, week: Size, drawn_age: F64) -> Rosette {
  // Every leaf crowds and counts, so none leaves the picture or moves in it because of a pinch.
  spec whole = Rosette.of(@plant, drawn_age).blades
  claim result.blades.size == whole.size
  claim every i, blade in result.blades {
    identical(blade, Blade { ..whole[i], is_pinched: blade.is_pinched })
  }

  claim every blade in result.blades {
    blade.is_pinched == any pinch in @pinched { pinch.leaf == blade.index and pinch.week <= week }
  }

  pinched = @pinched.filter(pinch => pinch.week <= week).map(pinch => pinch.leaf)
  blades = Rosette.of(@plant, drawn_age).blades
  Rosette { blades: blades.map(blade => Blade { ..blade, is_pinched: pinched.has(blade.index) }) }
}

pub fn Pot.as_relative(self) -> Relative {
  claim result.id == @id and result.parents == @parents

  Relative {
    id: @id,
    name: @name,
    origin: @origin,
    parents: @parents,
    genes: @plant.genes,
    pattern: @plant.pattern(),
    light: @care.light,
    is_in_flower: @plant.is_in_flower(),
    leaves: @plant.held_leaves(),
  }
}

pub fn Pot.can_root(self, leaf: Size) -> Bool {
  claim result == (@plant.age() >= 6 and leaf < @fallen_count() and not @rooted.has(leaf))

  @plant.is_grown() and leaf < @fallen_count() and not @rooted.has(leaf)
}

// The leaf that fell last, of those that haven't been rooted.
pub fn Pot.leaf_to_root(self) -> Size? {
  claim if result is some(leaf) {
    @plant.age() >= 6 and leaf < @fallen_count() and not @rooted.has(leaf)
  }

  claim if @plant.age() >= 6 {
    every later in 0..@fallen_count() { later <= (result else -1) or @rooted.has(later) }
  }

  if not @plant.is_grown() { return none }
  for leaf in reverse 0..@fallen_count() {
    if not @rooted.has(leaf) { return leaf }
  }

  none
}

// The leaf is on the plant today. One that's been pinched off has always been rooted.
pub fn Pot.holds(self, leaf: Size) -> Bool {
  @fallen_count() <= leaf < @plant.stem.leaves.size and not @rooted.has(leaf)
}

pub fn Pot.can_pinch(self, leaf: Size) -> Bool {
  claim result
    == (@plant.age() >= 6
      and @fallen_count() <= leaf < @plant.stem.leaves.size
      and not @rooted.has(leaf))

  @plant.is_grown() and @holds(leaf)
}

// Sets the coming week's care from the recipe, or drops a recipe that has no more weeks.
pub fn Pot.follow_recipe(edit self) {
  claim is_on_recipe(self, old @recipe, old @care)
  claim identical(self, Pot { ..old self, care: @care, recipe: @recipe })

  recipe = @recipe else return
  if recipe.care.get(@plant.age()) is some(care) { @care = care } else { @recipe = none }
}

// While a recipe has weeks to go, the pot keeps it and has its next care. Otherwise the pot has no
// recipe, and stays on the care that it had.
pub spec fn is_on_recipe(pot: Pot, given: Recipe?, care_before: Care) -> Bool {
  if given is some(recipe) and pot.plant.age() < recipe.care.size {
    pot.recipe == given and pot.care == recipe.care[pot.plant.age()]
  } else {
    pot.recipe is none and pot.care == care_before
  }
}

pub spec fn has_only_grown(now: Pot?, earlier: Pot?) -> Bool {
  before = earlier else return now is none
  after = now else return false
  after.id == before.id and has_grown_from(after.plant.stem.leaves, before.plant.stem.leaves)
}

// The plant has had a week of its own care, unless it's in flower. Any recipe has moved on a week,
// and the rest of the pot is as it was.
pub spec fn has_had_week(now: Pot?, earlier: Pot?) -> Bool {
  before = earlier else return now is none
  after = now else return false
  if before.plant.is_in_flower() { return identical(after, before) }
  identical(after, Pot { ..before, plant: after.plant, care: after.care, recipe: after.recipe })
    and is_on_recipe(after, before.recipe, before.care)
    and after.plant == before.plant.after_week(before.care)
    and is_week_older(after.plant, before.plant)
    and after.plant.weeks[after.plant.age()].care == before.care
}

pub fn Pot.pass_week(edit self) {
  claim has_only_grown(self, old self) and has_had_week(self, old self)

  if @plant.is_in_flower() { return }
  @plant.grow_week(@care)
  @follow_recipe()
}
