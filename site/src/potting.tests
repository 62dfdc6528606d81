import ./growing { garden_with, seedling, weeks_of }

// Plant 1 has leaves 1 and 2 among its fallen ones, and its leaf 1 has been rooted as plant 2.
fn garden_with_cutting() -> Garden {
  var garden = garden_with(seedling(), weeks_of(12))
  expect Potting.root(1, 0).attempt(edit garden) == :potted(2)
  garden
}

fn fill(edit garden: Garden) {
  while garden.has_room() { _ = garden.pot_up(seedling(), "") }
}

test "a refused press changes nothing and gives its reason, or the full sill if that's so too" {
  (potting, obstacle) = each(
    (Potting.sow(seedling().genes, "", :cross(1, 99), none), Obstacle.plant_has_gone),
    (Potting.root(99, 1), Obstacle.plant_has_gone),
    (Potting.pinch(99, 1), Obstacle.plant_has_gone),
    (Potting.root(1, 0), Obstacle.leaf_has_gone(0)),
    (Potting.pinch(1, 1), Obstacle.leaf_has_gone(1)),
    (Potting.grow_again(:spirals(13, 21)), Obstacle.recipe_has_gone),
  )
  var garden = garden_with_cutting()
  before = copy garden
  expect potting.attempt(edit garden) == :refused(obstacle) and garden == before
  fill(edit garden)
  expect potting.attempt(edit garden) == :refused(:sill_is_full)
}

test "a button gives a plant's age or a rooted leaf first, then the full sill, then the rest" {
  var garden = garden_with_cutting()
  (parent, cutting) = (garden.pots()[0], garden.pots()[1])
  expect obstacle_to_crossing(garden, parent) == :no_partner
  expect obstacle_to_choosing_leaf(garden, parent) is none
  expect obstacle_to_choosing_leaf(garden, Pot { ..parent, rooted: List.filled_by(99, i => i) })
    == :no_fallen_leaf
  fill(edit garden)
  expect obstacle_to_crossing(garden, parent) == :sill_is_full
  expect obstacle_to_choosing_leaf(garden, parent) == :sill_is_full
  expect obstacle_to_rooting(garden, parent, 1) == :sill_is_full
  expect obstacle_to_rooting(garden, parent, 0) == :leaf_is_rooted(0)
  expect obstacle_to_crossing(garden, cutting) == :too_young_to_breed
  expect obstacle_to_choosing_leaf(garden, cutting) == :too_young_to_breed
  expect obstacle_to_pinching(garden, cutting, 0) == :too_young_to_pinch
}
