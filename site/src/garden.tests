import random
import ./crowding { ring }
import ./growing { garden_with, seedling, weeks_of }
import ./neighbors { Hand }
import ./old_saves { save_before_pinching, save_before_potting_credit }
import ./pattern { band_start, net }

test "a ninth plant is refused" {
  var garden = Garden()
  for id in 1..=8 { expect garden.pot_up(seedling(), "") == id }
  expect garden.pot_up(seedling(), "") is none
}

test "each plant grows on its own care" {
  var garden = Garden()
  for _ in 0..2 { _ = garden.pot_up(seedling(), "") }
  garden.set_care(2, Care { light: :shade })
  garden.pass_week()
  expect garden.pot(1)?.plant.weeks[1].care == Care {}
  expect garden.pot(2)?.plant.weeks[1].care == Care { light: :shade }
}

test "a plant goes in the pot that's wanted, unless that's taken" {
  var garden = Garden()
  for _ in 0..2 { _ = garden.pot_up(seedling(), "", wanted: 5) }
  expect garden.sill.map(place => place?.id else 0) == [2, 0, 0, 0, 0, 1, 0, 0]
}

test "a new plant doesn't take a name that's on the sill" {
  var garden = garden_with(seedling())
  garden.rename(1, "Sorrel")
  _ = garden.pot_up(seedling(), "")
  expect garden.pots().map(pot => pot.name) == ["Sorrel", "Wren"]
}

fn root_youngest(edit garden: Garden) -> Int? {
  garden.root_leaf(1, try garden.pots()[0].leaf_to_root())
}

test "any leaf that has fallen roots once, even after its cutting has gone, and no other does" {
  var garden = garden_with(seedling(), weeks_of(12))
  parent = garden.pots()[0]
  for leaf, born in parent.plant.stem.leaves {
    cutting = garden.root_leaf(1, leaf)
    expect (cutting is not none) == (leaf < parent.fallen_count())
    id = cutting else continue
    expect garden.pot(id)?.plant.stem.tip.bud == min(2 * born.bud, 4000)
    garden.give_away(id)
    expect garden.root_leaf(1, leaf) is none
  }
}

test "each fallen leaf roots once, newest first, and isn't used up when there's no room" {
  var garden = garden_with(seedling(), weeks_of(5))
  expect garden.root_leaf(1, 0) is none
  for _ in 0..7 { garden.pass_week() }
  fallen = garden.pots()[0].fallen_count()
  for id in 2..=8 { expect root_youngest(edit garden) == id }
  expect root_youngest(edit garden) is none
  expect garden.pots()[0].rooted == List.filled_by(7, i => fallen - 1 - i)
  expect garden.pots().all(pot => pot.plant.genes == seedling().genes)
}

test "any leaf on the plant can be pinched, and gives the cutting that it would have once fallen" {
  var garden = garden_with(seedling(), weeks_of(12))
  var patient = garden_with(seedling(), weeks_of(30))
  parent = garden.pots()[0]
  for leaf in 0..=parent.plant.stem.leaves.size {
    cutting = garden.pinch_leaf(1, leaf)
    expect (cutting is not none) == (parent.fallen_count() <= leaf < parent.plant.stem.leaves.size)
    id = cutting else continue
    expect patient.root_leaf(1, leaf) == id
    expect garden.pots()[1] == Pot { ..patient.pots()[1], since: 12 }
    garden.give_away(id)
    patient.give_away(id)
    expect garden.pinch_leaf(1, leaf) is none
  }

  // With every leaf pinched off, the plant grows as it would have, and none of them roots again.
  for _ in 0..18 { garden.pass_week() }
  expect garden.pots()[0].plant == patient.pots()[0].plant
  for leaf in parent.fallen_count()..parent.plant.stem.leaves.size {
    expect leaf < garden.pots()[0].fallen_count() and garden.root_leaf(1, leaf) is none
  }
}

test "a leaf stays on a plant that's under six weeks old, or when there's no room" {
  var garden = garden_with(seedling(), weeks_of(5))
  leaf: Size = garden.pots()[0].plant.stem.leaves.size - 1
  expect garden.pinch_leaf(1, leaf) is none and garden == garden_with(seedling(), weeks_of(5))
  garden.pass_week()
  for _ in 0..7 { _ = garden.pot_up(seedling(), "") }
  full = copy garden
  expect garden.pinch_leaf(1, leaf) is none and garden == full
  for id in [6, 3] { garden.give_away(id) }
  expect garden.pinch_leaf(1, leaf) == 9 and garden.sill[2]?.id == 9
  expect garden.pots()[0].pinched == [Pinch { leaf, week: 6 }]
}

test "a pinch is dated by its plant's age, even long after it flowered, and is saved" {
  var garden = garden_with(seedling(), weeks_of(60))
  leaf: Size = garden.pots()[0].plant.stem.leaves.size - 1
  expect garden.pinch_leaf(1, leaf) == 2
  expect garden.pots()[0].pinched == [Pinch { leaf, week: 52 }]
  expect json.try_decode<Garden>(json.encode(garden)) == garden
}

test "a leaf is a stub from its pinch's week on, even while the picture is still catching up" {
  var garden = garden_with(seedling(), weeks_of(12))
  leaf = garden.pots()[0].fallen_count() + 20
  expect garden.pinch_leaf(1, leaf) == 2
  (week, drawn_age, is_whole) = each((11, 11.0, true), (12, 11.5, false), (12, 12.0, false))
  rosette = garden.pots()[0].rosette(week, drawn_age)
  expect rosette.blade(leaf)?.is_pinched == not is_whole
}

test "whatever is pinched off, every leaf that crowds or counts is in that week's picture" (
  genes: Genes,
  care: Care,
  seed: Int,
) {
  var garden = garden_with(Plant.from_seed(genes)), rng = random.new(seed)
  garden.set_care(1, care)
  for _ in 0..10 {
    garden.pass_week()
    pot = garden.pots()[0]
    for leaf in pot.fallen_count()..pot.plant.stem.leaves.size {
      if rng.chance(0.2) { garden.give_away(garden.pinch_leaf(1, leaf) else continue) }
    }
  }

  pot = garden.pots()[0]
  for age, week in pot.plant.weeks {
    fallen = pot.plant.fallen_by(age)
    drawn = pot.rosette(age, F64(age)).blades.map(blade => Int(blade.index))
    expect drawn == List.filled_by(week.leaf_count - fallen, i => fallen + i)
    leaves = pot.plant.stem.leaves[..week.leaf_count]
    expect ring(leaves[..fallen], week.tip).all(crowding => crowding == 0)
    if week.pattern == :too_young { continue }
    counted = net(leaves, band_start(leaves, :plain), :plain)
    expect Hand.all.all(hand => counted.family(hand).links.all(link => drawn.has(link.to)))
  }
}

// A tab that still runs the old page drops the pinches when it saves.
test "a leaf whose pinch was lost from the save still gives no second cutting" {
  var garden = garden_with(seedling(), weeks_of(12))
  leaf = garden.pots()[0].fallen_count()
  expect garden.pinch_leaf(1, leaf) == 2
  garden = json.decode<Garden>(json.encode(garden).replace(`"pinched"`, `"unknown"`))
  expect garden.pots()[0].pinched == [] and garden.pinch_leaf(1, leaf) is none
}

test "a cutting starts from the bud of the leaf that fell, and not from today's" {
  var garden = garden_with(Plant.from_seed(Genes { bud: 3, speed: 8 }), weeks_of(12))
  garden.set_care(1, Care { light: :shade })
  for _ in 0..2 { garden.pass_week() }
  expect root_youngest(edit garden) == 2

  // The leaf was born in bright light, with a bud of 760. Shade has since made them 30% larger.
  expect garden.pots().map(pot => Int(pot.plant.stem.tip.bud)) == [988, 1520]
}

test "rooting stops when the fallen leaves run out" {
  var garden = garden_with(Plant.from_seed(Genes { bud: 5, speed: 2 }), weeks_of(12))
  fallen = garden.pots()[0].fallen_count()
  expect fallen > 0
  for _ in 0..fallen {
    garden.give_away(root_youngest(edit garden) else panic("a leaf didn't root"))
  }

  expect root_youngest(edit garden) is none and garden.pots().size == 1
}

// Another tab can give a plant away while this one still shows it.
test "nothing that's meant for a plant that has gone is done to the next in its pot" {
  var garden = garden_with(seedling())
  garden.give_away(1)
  _ = garden.pot_up(seedling(), "")
  for _ in 0..12 { garden.pass_week() }
  before = copy garden
  garden.set_care(1, Care { light: :shade })
  garden.rename(1, "Ghost")
  expect garden.root_leaf(1, 0) is none
  expect garden.pinch_leaf(1, garden.pots()[0].fallen_count()) is none
  garden.give_away(1)
  expect garden == before
}

test "a garden reads back as it was saved, but not if two of its plants share an id" {
  var garden = Garden()
  for _ in 0..2 { _ = garden.pot_up(seedling(), "") }
  for _ in 0..12 { garden.pass_week() }
  expect root_youngest(edit garden) == 3
  save = json.encode(garden)
  expect json.try_decode<Garden>(save) == garden
  expect json.try_decode<Garden>(save.replace(`"id":2`, `"id":1`)) is none
}

// These plants have 2 + 3 and 3 + 5 spirals from week 4.
test "a pattern is found in any pot, and two that are found in one week are both announced" {
  place = each(0..8)
  var garden = Garden(), news = List<List<Text>>()
  _ = garden.pot_up(Plant.from_seed(Genes { bud: 6, speed: 7 }), "", wanted: place)
  _ = garden.pot_up(Plant.from_seed(Genes { bud: 5, speed: 7 }), "", wanted: (place + 1) % 8)
  for _ in 0..12 {
    news.push(garden.pass_week().map(specimen => specimen.name).sorted())
  }

  expect news.filter(names => not names.is_empty()) == [["Pebble", "Sorrel"]]
}

test "the sill keeps growing until its youngest plant has flowered" {
  var garden = Garden()
  expect not garden.is_growing()
  _ = garden.pot_up(seedling(), "")
  garden.pass_week()
  _ = garden.pot_up(seedling(), "")
  for _ in 0..51 { garden.pass_week() }
  expect garden.pots().map(pot => pot.plant.is_in_flower()) == [true, false] and garden.is_growing()
  garden.pass_week()
  expect not garden.is_growing()
}

test "a plant from an old save gets a recipe that covers its whole life" {
  var garden = json.decode<Garden>(save_before_potting_credit)
  for _ in 0..3 { garden.pass_week() }
  original = garden.pots()[0].plant
  expect garden.grow_again(:spirals(3, 5)) == 2
  for _ in 0..8 { garden.pass_week() }
  expect garden.pots()[1].plant == original
}

test "an old save opens with nothing pinched, and keeps its rooted leaf" {
  var garden = json.decode<Garden>(save_before_pinching)
  expect garden.pots().all(pot => pot.pinched == []) and garden.pots()[0].rooted == [204]
  expect garden.pinch_leaf(1, 205) == 6
}
