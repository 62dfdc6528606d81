// A plant: its genes, its stem, and a record of each week of its life.
import json { Json }
import ./care { Care, pace }
import ./crowding { Bud }
import ./genes { Genes }
import ./history { Week, find_cause }
import ./pattern { Pattern, pattern_of }
import ./stem { Stem, has_grown_from }

// After a year a plant flowers, and then it stays as it is.
pub const lifespan = 52

// From this age a plant can be crossed, and its fallen leaves will root.
pub const weeks_to_grow_up = 6

const seedling_bud = 4000

pub type Plant {
  pub readonly genes: Genes,
  pub readonly stem: Stem,
  pub readonly weeks: List<Week>,
}
  claim 1 <= @weeks.size <= lifespan + 1
  claim every week in @weeks { 1 <= week.leaf_count <= @stem.leaves.size }
  claim every week in @weeks {
    if week.cause is some(cause) { 2 <= cause.week < @weeks.size }
  }
  claim every method { has_grown_from(@stem.leaves, old @stem.leaves) }

pub Plant is Json

// A seed opens with a pair of large leaves, and its buds shrink from there to their inherited size.
pub fn Plant.from_seed(genes: Genes) -> Plant {
  claim has_grown_from(result.stem.leaves, []) and result.genes == genes

  potted(genes, Stem.sprout(seedling_bud, 2))
}

// A cutting starts from one leaf, with buds twice the size of the one that the leaf came from. It
// skips the seedling's first patterns, so it often ends up unlike its parent.
pub fn Plant.from_leaf(genes: Genes, bud: Bud) -> Plant {
  claim has_grown_from(result.stem.leaves, []) and is_cutting(result, genes, bud)

  potted(genes, Stem.sprout(min(2 * bud, seedling_bud), 1))
}

pub spec fn is_cutting(plant: Plant, genes: Genes, bud: Bud) -> Bool {
  plant.genes == genes
    and plant.age() == 0
    and plant.stem.leaves.size == 1
    and plant.stem.tip.bud == min(2 * bud, 4000)
}

fn potted(genes: Genes, take stem: Stem) -> Plant {
  proved require stem.leaves.size >= 1

  week = Week { care: Care {}, leaf_count: stem.leaves.size, tip: stem.tip, pattern: :too_young }
  Plant { genes, stem, weeks: [week] }
}

pub fn Plant.age(self) -> Size { @weeks.size - 1 }
pub fn Plant.pattern(self) -> Pattern { @weeks[@age()].pattern }
pub fn Plant.is_grown(self) -> Bool { @age() >= weeks_to_grow_up }
pub fn Plant.is_in_flower(self) -> Bool { @age() == lifespan }

pub fn Plant.birth_week(self, leaf: Size) -> Size {
  @weeks.partition_point(week => week.leaf_count <= leaf)
}

pub fn Plant.grow_week(edit self, care: Care) {
  claim has_grown_from(@stem.leaves, old @stem.leaves) and @genes == old @genes
  claim @age() == min(old @age() + 1, lifespan)
  claim old @is_in_flower() or @pattern() == pattern_of(@stem.leaves, before: old @pattern())

  if @is_in_flower() { return }
  before = @pattern()
  @stem.grow_week(pace(@genes, care))
  found = pattern_of(@stem.leaves, before: before)
  @weeks.push(Week { care, leaf_count: @stem.leaves.size, tip: @stem.tip, pattern: found })
  if found != before {
    @weeks[@weeks.size - 1].cause = find_cause(@stem, @genes, @weeks)
  }
}
