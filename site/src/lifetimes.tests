// Whole lives under restless care, checked week by week against what a person would see.
import json
import random
import ./care { Care, Light, Water }
import ./counting_by_hand { count_by_hand }
import ./diary { chapters }
import ./garden { Garden }
import ./genes { Genes }
import ./growing { garden_with, grown, latest_angles, weeks_of }
import ./neighbors { Gauge, Hand }
import ./pattern { Pattern, band_start, net, pattern_by, pattern_of }
import ./plant { Plant, lifespan }
import ./tracing { tracing_in, tracing_of }

fn restless_life(seed: Int) -> Plant {
  var rng = random.new(seed), care = Care {}
  genes = Genes { bud: rng.between(1, 9), speed: rng.between(1, 9) }
  start = if seed % 3 == 0 {
    Plant.from_leaf(genes, rng.between(350, 4500))
  } else {
    Plant.from_seed(genes)
  }

  routine = List.filled_by(lifespan, _ => {
    if rng.chance(0.15) {
      care = Care { water: Water.all[rng.below(3)], light: Light.all[rng.below(3)] }
    }

    care
  })

  grown(start, routine)
}

test "a label always matches the picture, and ranks and pairs really are opposite leaves" {
  set_time_limit(120s)
  plant = restless_life(each(0..24))
  for age, week in plant.weeks {
    :spirals(few, many) = week.pattern else continue
    leaves = plant.stem.leaves[..week.leaf_count]
    fallen = plant.fallen_by(age)
    tracing = tracing_in(plant, age)
    expect tracing.hands().map(hand => tracing.family(hand).size) == [few, many]
    for hand in Hand.all {
      expect tracing.family(hand).all(spiral => spiral.links.any(link => link.from >= fallen))
    }

    // Pairs can be staggered, but their leaves are nearer to opposite than to a right angle.
    angles = latest_angles(leaves, 4)
    if (few, many) == (1, 1) { expect angles.all(angle => angle >= 150) }
    if (few, many) == (2, 2) { expect angles.count(angle => angle > 135) == 2 }
  }
}

test "every spiral and rank has a line between leaves that can be seen, and no two lines meet" {
  set_time_limit(120s)
  plant = restless_life(each(0..24))
  for age, week in plant.weeks {
    fallen = plant.fallen_by(age)
    tracing = tracing_in(plant, age)
    for family in [tracing.family(:clockwise), tracing.family(:counterclockwise), tracing.ranks()] {
      expect family.all(spiral => spiral.line().any(link => link.to >= fallen))
      ends = family.flat_map(spiral => spiral.line().map(link => link.to))
      expect Set.of(ends).size == ends.size
    }

    // A rank may twist, but it never strays as far as the next one, which is a right angle away.
    if week.pattern == :spirals(1, 1) { expect tracing.ranks().size == 2 }
    if week.pattern == :spirals(2, 2) { expect tracing.ranks().size == 4 }
    expect tracing.ranks().all(rank => rank.line().all(link => link.degrees.abs() < 90))
  }
}

test "an irregular week has one line for each pair of leaves that was counted, and no false line" {
  set_time_limit(120s)
  plant = restless_life(each(0..24))
  for week in plant.weeks {
    leaves = plant.stem.leaves[..week.leaf_count]
    :tangle(tangle) = tracing_of(leaves, week.pattern, 0) else continue
    drawn = tangle.lines().map(line => (line.from, line.to))
    (counted, whole) = (net(leaves, band_start(leaves, :plain), :plain), net(leaves, 1, :plain))
    for hand in Hand.all {
      expect counted.family(hand).links.all(link => drawn.has((link.from, link.to)))
    }

    links = whole.clockwise.links + whole.counterclockwise.links
    expect drawn.all(ends => links.any(link => (link.from, link.to) == ends))
    expect Set.of(drawn).size == drawn.size
  }
}

test "every week's leaves are counted as they would be by hand" {
  set_time_limit(120s)
  plant = restless_life(each(0..24))
  for week in plant.weeks.filter(week => week.leaf_count >= 12) {
    leaves = plant.stem.leaves[..week.leaf_count]
    for (gauge, stretch) in [(Gauge.plain, 10.0), (:stretched, 16.0), (:squashed, 6.0)] {
      // The code rounds its averages to whole numbers, so a link right on 35% may go either way.
      by_hand = [0.345, 0.355].map(most_stray => count_by_hand(leaves, stretch, most_stray))
      expect by_hand.has(pattern_by(leaves, gauge))
    }

    // With no count to keep, the plain measurement comes first.
    plain = pattern_by(leaves, :plain)
    if plain != :irregular { expect pattern_of(leaves) == plain }
  }
}

test "a life's longest recipe grows the same leaves, patterns and credits again, from a save" {
  set_time_limit(120s)
  life = restless_life(each(0..24))
  routine = life.weeks[1..].map(week => week.care)
  var garden = garden_with(Plant.from_start(life.genes, life.start()), routine)
  garden.give_away(1)
  entry = garden.almanac.specimens.max_by(entry => entry.recipe?.care.size else 0) else {
    // Some lives never hold a count for three weeks.
    expect chapters(life.weeks).all(run => run.length < 3 or run.pattern is not :spirals(_, _))
    return
  }

  age = entry.recipe?.care.size else panic("no recipe was kept")
  expect garden.grow_again(entry.pattern) == 2
  garden = json.decode<Garden>(json.encode(garden))
  for _ in 0..age { garden.pass_week() }
  again = garden.pots()[0]
  expect again.recipe is none and again.plant.pattern() == entry.pattern
  expect again.plant.weeks == life.weeks[..age + 1]
  expect again.plant.stem.leaves == life.stem.leaves[..life.weeks[age].leaf_count]
}

// The plant in flower after a life from seed on one care, and all that it gave the almanac.
fn unchanging_life(genes: Genes, care: Care) -> (Plant, List<Pattern>) {
  garden = garden_with(Plant.from_seed(genes), weeks_of(lifespan, care: care))
  (garden.pots()[0].plant, garden.almanac.specimens.map(specimen => specimen.pattern))
}

test "a label can flicker on unchanged care, and a count that only flickers isn't entered" {
  (plant, entered) = unchanging_life(Genes { bud: 5, speed: 5 }, Care { water: :sparse })
  expect plant.weeks[24..28].map(week => week.pattern)
    == [:spirals(3, 4), :irregular, :spirals(3, 4), :irregular]
  expect plant.stem.leaves.size == 299 and plant.pattern() == :spirals(3, 4)
  expect entered == [:spirals(4, 6)]
}

test "a plant with middling buds can stay irregular for life" {
  (plant, entered) = unchanging_life(Genes { bud: 5, speed: 4 }, Care {})
  expect plant.weeks[6..].map(week => week.pattern)
    == List.filled(2, Pattern.spirals(3, 5)) + List.filled(45, Pattern.irregular)
  expect plant.stem.leaves.size == 362 and entered.is_empty()
}

test "a count that a plant first has as it flowers isn't entered" {
  (plant, entered) = unchanging_life(Genes { bud: 4, speed: 1 }, Care {})
  expect plant.weeks[51..].map(week => week.pattern) == [:irregular, :spirals(4, 4)]
  expect plant.stem.leaves.size == 215 and entered == [:spirals(4, 6)]
}
