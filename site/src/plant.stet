// A plant: its genes, its stem, and a record of each week of its life.
import json { Json }
import ./care { Care, pace }
import ./crowding { Bud, Leaf }
import ./genes { Genes }
import ./history { Week, find_cause, is_care_change, is_verdict }
import ./pattern { Pattern, pattern_of }
import ./shedding
import ./stem { Stem, has_grown_from, is_week_on }

// After a year a plant flowers, and then it stays as it is.
pub const lifespan = 52

// From this age a plant can be crossed, and its fallen leaves will root.
pub const weeks_to_grow_up = 6

const seedling_bud = 4000

pub type Plant {
  pub readonly genes: Genes,
  pub readonly stem: Stem,
  pub readonly weeks: List<Week>,
}
  claim 1 <= @weeks.size <= lifespan + 1
  claim every week in @weeks { 1 <= week.leaf_count <= @stem.leaves.size }
  claim every week in @weeks {
    if week.cause is some(cause) { 1 <= cause.week < @weeks.size }
  }
  claim every method { has_grown_from(@stem.leaves, old @stem.leaves) }
  claim every method { identical(self, old self) or is_week_older(self, old self) }

pub Plant is Json

// A cutting has the bud that it was potted with.
pub type Start = seed | cutting(bud: Bud)
pub Start is Json

// The earlier weeks are as they were, and the new one is a true record of a week's growth on the
// care that it names.
pub spec fn is_week_older(now: Plant, earlier: Plant) -> Bool {
  week = now.weeks[now.age()]
  now.genes == earlier.genes
    and now.weeks == earlier.weeks + [week]
    and is_week_on(now.stem, earlier.stem, pace(now.genes, week.care))
    and week.leaf_count == now.stem.leaves.size
    and week.tip == now.stem.tip
    and week.pattern == pattern_of(now.stem.leaves, before: earlier.pattern())
    and if week.pattern == earlier.pattern() {
      week.cause is none
    } else {
      is_verdict(week.cause, now.stem, now.genes, now.weeks)
    }
}

// A plant on the day that it's potted. Its first leaves were born where its tip still is.
pub spec fn is_newborn(plant: Plant) -> Bool {
  stem = plant.stem
  has_grown_from(stem.leaves, [])
    and (every leaf in stem.leaves { leaf.tip() == stem.tip })
    and plant.age() == 0
    and plant.pattern() == :too_young
    and plant.weeks[0].care == Care { water: :steady, light: :bright }
    and plant.weeks[0].leaf_count == stem.leaves.size
    and plant.weeks[0].tip == stem.tip
}

// A seed opens with a pair of large leaves, and its buds shrink from there to their inherited size.
pub fn Plant.from_seed(genes: Genes) -> Plant {
  claim is_newborn(result) and result.genes == genes and result.stem.leaves.size == 2

  potted(genes, Stem.sprout(seedling_bud, 2))
}

// A cutting starts from one leaf, with buds twice the size of the one that the leaf came from. It
// skips the seedling's first patterns, so it often ends up unlike its parent.
pub fn Plant.from_leaf(genes: Genes, bud: Bud) -> Plant {
  claim is_cutting(result, genes, bud) and result == Plant.from_start(genes, result.start())

  Plant.from_start(genes, :cutting(min(2 * bud, seedling_bud)))
}

pub spec fn is_cutting(plant: Plant, genes: Genes, bud: Bud) -> Bool {
  is_newborn(plant)
    and plant.genes == genes
    and plant.stem.leaves.size == 1
    and plant.stem.tip.bud == min(2 * bud, 4000)
}

pub fn Plant.from_start(genes: Genes, start: Start) -> Plant {
  claim is_newborn(result) and result.genes == genes and result.start() == start

  match start {
    :seed => Plant.from_seed(genes)
    :cutting(bud) => potted(genes, Stem.sprout(bud, 1))
  }
}

fn potted(genes: Genes, take stem: Stem) -> Plant {
  proved require stem.leaves.size >= 1

  week = Week { care: Care {}, leaf_count: stem.leaves.size, tip: stem.tip, pattern: :too_young }
  Plant { genes, stem, weeks: [week] }
}

pub fn Plant.age(self) -> Size { @weeks.size - 1 }
pub fn Plant.pattern(self) -> Pattern { @weeks[@age()].pattern }
pub fn Plant.is_grown(self) -> Bool { @age() >= weeks_to_grow_up }
pub fn Plant.is_in_flower(self) -> Bool { @age() == lifespan }

pub fn Plant.start(self) -> Start {
  if @weeks[0].leaf_count == 1 { :cutting(@weeks[0].tip.bud) } else { :seed }
}

pub fn Plant.birth_week(self, leaf: Size) -> Size {
  @weeks.partition_point(week => week.leaf_count <= leaf)
}

// How many leaves had fallen by this week of its life.
pub fn Plant.fallen_by(self, week: Size) -> Size {
  shedding.fallen_count(@stem.leaves, F64(@weeks[week].tip.height))
}

// The leaves that haven't fallen, oldest first.
pub fn Plant.held_leaves(self) -> [Leaf] { @stem.leaves[@fallen_by(@age())..] }

pub fn Plant.grow_week(edit self, care: Care) {
  claim has_grown_from(@stem.leaves, old @stem.leaves) and @genes == old @genes
  claim @age() == min(old @age() + 1, lifespan)
  claim old @is_in_flower() or @pattern() == pattern_of(@stem.leaves, before: old @pattern())
  claim if old @is_in_flower() {
    identical(self, old self)
  } else {
    is_week_older(self, old self) and @weeks[@age()].care == care
  }

  // No change in care goes unnoticed, whatever the plant's age.
  claim old @is_in_flower() or is_care_change(@weeks, @age()) == (care != old @weeks[@age()].care)

  // Care is never credited on the word of a twin whose pattern can't be seen yet.
  claim old @is_in_flower() or @weeks[@age()].cause?.otherwise != :too_young

  if @is_in_flower() { return }
  before = @pattern()
  @stem.grow_week(pace(@genes, care))
  found = pattern_of(@stem.leaves, before: before)
  @weeks.push(Week { care, leaf_count: @stem.leaves.size, tip: @stem.tip, pattern: found })
  if found != before {
    @weeks[@weeks.size - 1].cause = find_cause(@stem, @genes, @weeks)
  }
}

// Claims can't edit a plant, so they grow a copy.
pub fn Plant.after_week(self, care: Care) -> Plant {
  claim result.genes == @genes
  claim @is_in_flower() or result.weeks == @weeks + [result.weeks[result.age()]]
  claim @is_in_flower() or result.weeks[result.age()].care == care

  var plant = self
  plant.grow_week(care)
  plant
}
