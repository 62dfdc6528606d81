import json
import random
import ./garden { Garden }
import ./growing { garden_with }
import ./offers
import ./plant { Plant }

// What a family tree should say of a plant, in a record that forgets nobody.
data Noted { parents: List<Int>, looks: Text = "" }

fn looks(name: Str, genes: Genes, pattern: Pattern, leaves: [Leaf]) -> Text {
  "{name} {json.encode(genes)} {json.encode(pattern)} {leaves.last()?.height else 0}"
}

fn noted_tree(notes: Map<Int, Noted>, id: Int, depth: Int) -> Text {
  noted = notes.get(id) else panic("every plant is noted")
  if depth == 0 { return noted.looks }
  "{noted.looks} ({noted.parents.map(parent => noted_tree(notes, parent, depth - 1)).join(", ")})"
}

fn shown_tree(garden: Garden, child: Relative, depth: Int) -> Text {
  own = looks(child.name, child.genes, child.pattern, child.leaves)
  if depth == 0 { return own }
  "{own} ({garden.parents_of(child).map(parent => shown_tree(garden, parent, depth - 1)).join(", ")})"
}

test "through years of breeding, renaming and giving away, trees stay whole and no leaf roots twice" {
  set_time_limit(120s)
  var rng = random.new(each(0..6)), garden = Garden()
  var notes = Map<Int, Noted>(), rooted = Set<(Int, Int)>()
  for _ in 0..400 {
    pots = garden.pots()
    if pots.size < 2 {
      id = garden.sow(offers.packet(garden)[0], "", :nobody) else panic("there's room")
      notes[id] = Noted { parents: [] }
      continue
    }

    (one, other) = (pots[rng.below(pots.size)], pots[rng.below(pots.size)])
    entries = garden.almanac.specimens
    match rng.below(8) {
      0 | 1 => if offers.partners(garden, one).has(other)
          and garden.sow(offers.seed_pod(garden, one, other)[0], "", :cross(one.id, other.id))
            is some(id) {
        notes[id] = Noted { parents: [one.id, other.id] }
      }
      2 => {
        leaf = rng.below(2)
        id = garden.root_leaf(one.id, leaf) else continue
        expect not rooted.has((one.id, leaf))
        rooted.add((one.id, leaf))
        notes[id] = Noted { parents: [one.id] }
      }
      3 => {
        entry = entries.get(rng.below(entries.size + 1)) else continue
        id = garden.grow_again(entry.pattern) else continue
        notes[id] = Noted { parents: [entry.recipe?.plant_id else panic("it was grown again")] }
      }
      4 => garden.rename(one.id, other.name)
      5 | 6 => garden.give_away(one.id)
      else => for _ in 0..4 { garden.pass_week() }
    }

    for pot in garden.pots() {
      if edit notes.get(pot.id) is some(noted) {
        noted.looks = looks(pot.name, pot.plant.genes, pot.plant.pattern(), pot.plant.stem.leaves)
      }
    }

    for pot in garden.pots() {
      expect shown_tree(garden, pot.as_relative(), 3) == noted_tree(notes, pot.id, 3)
    }
  }

  expect json.try_decode<Garden>(json.encode(garden)) == garden
}

// Each is given away at the same age, so the first keeps the almanac's entries.
test "a long line is remembered as far as a tree can show, and so is a recipe's plant" {
  var garden = garden_with(Plant.from_leaf(Genes { bud: 9, speed: 5 }, 4000))
  for id in 1..=9 {
    for _ in 0..8 { garden.pass_week() }
    expect garden.root_leaf(id, 0) == id + 1
    garden.give_away(id)
  }

  expect List.filled_by(11, id => id).filter(id => garden.relative(id) is not none)
    == [1, 7, 8, 9, 10]
}

test "a seed isn't sown once its parent has been given away" {
  var garden = Garden()
  genes = Genes { bud: 5, speed: 5 }
  for _ in 0..2 { _ = garden.sow(genes, "", :nobody) }
  garden.give_away(each(1, 2))
  expect garden.sow(genes, "", :cross(1, 2)) is none
}
