// The patterns that have been grown on this sill. Each keeps a portrait and a recipe, even once its
// plant has gone.
import json { Json }
import ./care { Light }
import ./catalog { entry_for }
import ./crowding { Leaf }
import ./genes { Genes }
import ./pattern { Pattern }
import ./plant { Plant }
import ./recipe { Recipe }

// A count that a plant only passes through doesn't go in.
pub const weeks_to_hold = 3

pub data Specimen {
  pattern: Pattern,
  name: Text,
  genes: Genes,
  light: Light,
  weeks_held: Int,
  // The leaves that were on the plant, oldest first.
  leaves: List<Leaf>,
  // An entry from an old save has none.
  recipe: Recipe? = none,
}

pub Specimen is Json

pub type Almanac { pub readonly specimens: List<Specimen> = [] }
  claim every method { keeps_patterns(self, old self) }

pub Almanac is Json

pub spec fn keeps_patterns(now: Almanac, earlier: Almanac) -> Bool {
  now.specimens.size >= earlier.specimens.size
    and every i, specimen in earlier.specimens { now.specimens[i].pattern == specimen.pattern }
}

// The plant has had one count of spirals for each of the last three weeks.
spec fn has_earned_place(plant: Plant) -> Bool {
  plant.pattern() is :spirals(_, _)
    and plant.age() >= 3
    and every back in 0..3 { plant.weeks[plant.age() - back].pattern == plant.pattern() }
}

spec fn is_beaten(entry: Specimen, plant: Plant) -> Bool {
  entry.pattern == plant.pattern()
    and has_earned_place(plant)
    and (entry.recipe is none or weeks_held(plant) > entry.weeks_held)
}

pub fn Almanac.new() -> Almanac { Almanac {} }

pub fn Almanac.specimen(self, pattern: Pattern) -> read Specimen? {
  @specimens.first_where(specimen => specimen.pattern == pattern)
}

// The counts that the catalog doesn't list.
pub fn Almanac.oddities(self) -> List<Specimen> {
  @specimens.filter(specimen => entry_for(specimen.pattern) is none)
}

pub fn Almanac.found_count(self) -> Int { @specimens.size - @oddities().size }

// The portrait is of the plant that has held a pattern longest, since more of its leaves show it.
// One that has no recipe gives way to any plant that has earned a place.
pub fn Almanac.record(edit self, plant: Plant, id: Int, name: Str) {
  claim if has_earned_place(plant) {
    any specimen in @specimens { specimen.pattern == plant.pattern() }
  } else {
    identical(self, old self)
  }

  claim every i in old @specimens.size..@specimens.size { @specimens[i].pattern == plant.pattern() }

  // An entry is replaced whole or not at all, so its recipe is always its portrait's.
  spec fresh = portrait(plant, id, name, weeks_held(plant))
  claim every i in old @specimens.size..@specimens.size { @specimens[i] == fresh }
  claim every i, before in old @specimens {
    @specimens[i] == before or (is_beaten(before, plant) and @specimens[i] == fresh)
  }

  claim if old @specimen(plant.pattern()) is some(before) and is_beaten(before, plant) {
    @specimens.has(fresh)
  }

  held = weeks_held(plant)
  if plant.pattern() is not :spirals(_, _) or held < weeks_to_hold { return }
  if @specimens.find_where(specimen => specimen.pattern == plant.pattern()) is some(at) {
    if @specimens[at].recipe is none or held > @specimens[at].weeks_held {
      @specimens[at] = portrait(plant, id, name, held)
    }
  } else {
    @specimens.push(portrait(plant, id, name, held))
  }
}

fn weeks_held(plant: Plant) -> Int {
  plant.age() - (plant.weeks.find_last_where(week => week.pattern != plant.pattern()) else 0)
}

fn portrait(plant: Plant, id: Int, name: Str, weeks_held: Int) -> Specimen {
  claim result.recipe == Recipe.of(plant, id) and result.weeks_held == weeks_held

  Specimen {
    pattern: plant.pattern(),
    name,
    genes: plant.genes,
    light: plant.weeks[plant.age()].care.light,
    weeks_held,
    leaves: plant.held_leaves(),
    recipe: Recipe.of(plant, id),
  }
}
