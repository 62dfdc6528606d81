// The ways to start a new plant, and what can stand in their way. A press that's refused and a
// button that's off both get their reason from here.
import ./family { Parents }
import ./garden { Garden }
import ./genes { Genes }
import ./offers { partners }
import ./pattern { Pattern }
import ./pot { Pot }

pub type Potting =
  | sow(genes: Genes, origin: Text, parents: Parents, wanted: Size?)
  | root(parent_id: Int, leaf: Size)
  | pinch(parent_id: Int, leaf: Size)
  | grow_again(pattern: Pattern)

pub type Obstacle =
  | sill_is_full
  | plant_has_gone
  | leaf_has_gone(leaf: Size)
  | recipe_has_gone
  | too_young_to_breed
  | too_young_to_pinch
  | leaf_is_rooted(leaf: Size)
  | no_partner
  | no_fallen_leaf

pub type Outcome = potted(id: Int) | refused(Obstacle)

pub fn Potting.attempt(self, edit garden: Garden) -> Outcome {
  if @refusal(garden) is some(obstacle) { return :refused(obstacle) }
  :potted(@carry_out(edit garden) else panic("nothing stood in its way"))
}

fn Potting.carry_out(self, edit garden: Garden) -> Int? {
  // There's a reason just when the garden's own rules refuse.
  claim (result is none) == (@refusal(old garden) is not none)

  match self {
    :sow(genes, origin, parents, wanted) => garden.sow(genes, origin, parents, wanted)
    :root(id, leaf) => garden.root_leaf(id, leaf)
    :pinch(id, leaf) => garden.pinch_leaf(id, leaf)
    :grow_again(pattern) => garden.grow_again(pattern)
  }
}

// Why a press would be refused. A full sill comes before any other reason.
fn Potting.refusal(self, garden: Garden) -> Obstacle? {
  if not garden.has_room() { return :sill_is_full }
  match self {
    :sow(_, _, parents, _) => {
      if parents.ids().any(id => garden.pot(id) is none) { return :plant_has_gone }
    }
    :root(id, leaf) => {
      parent = garden.pot(id) else return :plant_has_gone
      if not parent.can_root(leaf) { return :leaf_has_gone(leaf) }
    }
    :pinch(id, leaf) => {
      parent = garden.pot(id) else return :plant_has_gone
      if not parent.can_pinch(leaf) { return :leaf_has_gone(leaf) }
    }
    :grow_again(pattern) => {
      if garden.almanac.specimen(pattern)?.recipe is none { return :recipe_has_gone }
    }
  }

  none
}

// The functions below say why a button is off. Each gives a plant's age or a rooted leaf before a
// full sill, since making room wouldn't help.

// For a leaf that's on the plant.
pub fn obstacle_to_pinching(garden: Garden, pot: Pot, leaf: Size) -> Obstacle? {
  claim if garden.pot(pot.id) is some(today) and identical(today, pot) {
    (result is none) == (Potting.pinch(pot.id, leaf).refusal(garden) is none)
  }

  if not pot.plant.is_grown() { return :too_young_to_pinch }
  Potting.pinch(pot.id, leaf).refusal(garden)
}

// For a leaf that's been chosen from among a grown plant's fallen ones.
pub fn obstacle_to_rooting(garden: Garden, pot: Pot, leaf: Size) -> Obstacle? {
  spec is_offered = pot.plant.is_grown() and leaf < pot.fallen_count()
  claim if is_offered and garden.pot(pot.id) is some(today) and identical(today, pot) {
    (result is none) == (Potting.root(pot.id, leaf).refusal(garden) is none)
  }

  if pot.rooted.has(leaf) { return :leaf_is_rooted(leaf) }
  if garden.has_room() { none } else { :sill_is_full }
}

pub fn obstacle_to_growing_again(garden: Garden, pattern: Pattern) -> Obstacle? {
  Potting.grow_again(pattern).refusal(garden)
}

pub fn obstacle_to_crossing(garden: Garden, pot: Pot) -> Obstacle? {
  claim (result is none) == (garden.has_room() and not partners(garden, pot).is_empty())

  if obstacle_to_breeding(garden, pot) is some(obstacle) { return obstacle }
  if partners(garden, pot).is_empty() { :no_partner } else { none }
}

pub fn obstacle_to_choosing_leaf(garden: Garden, pot: Pot) -> Obstacle? {
  claim (result is none) == (garden.has_room() and pot.leaf_to_root() is not none)

  if obstacle_to_breeding(garden, pot) is some(obstacle) { return obstacle }
  if pot.leaf_to_root() is none { :no_fallen_leaf } else { none }
}

fn obstacle_to_breeding(garden: Garden, pot: Pot) -> Obstacle? {
  if not pot.plant.is_grown() { return :too_young_to_breed }
  if garden.has_room() { none } else { :sill_is_full }
}
