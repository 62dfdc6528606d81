// How the page puts things into words.
import ./care { Care }
import ./catalog { entry_for }
import ./family { Relative }
import ./pattern { Pattern }
import ./plant { weeks_to_grow_up }
import ./potting { Obstacle }
import ./recipe { Run }

pub fn reason(obstacle: Obstacle) -> Text {
  match obstacle {
    :sill_is_full => "The sill is full. Give a plant away to make room."
    :plant_has_gone => "That plant has been given away."
    :leaf_has_gone(leaf) => "Leaf {leaf + 1} has just fallen or been rooted."
    :recipe_has_gone => "That recipe is no longer in the almanac."
    :too_young_to_breed => "It can be bred when it's {weeks_to_grow_up} weeks old."
    :too_young_to_pinch => "The plant must be {weeks_to_grow_up} weeks old."
    :leaf_is_rooted(leaf) => "Leaf {leaf + 1} has been rooted."
    :no_partner => "A cross needs a second plant that's {weeks_to_grow_up} weeks old."
    :no_fallen_leaf => "It has no fallen leaf to root just now."
  }
}

pub fn label(pattern: Pattern) -> Text {
  match pattern {
    :too_young => "Too young to count"
    :irregular => "Irregular"
    :spirals(1, 1) => "Two ranks"
    :spirals(2, 2) => "Pairs"
    :spirals(few, many) if few == many => "Whorls of {few}"
    :spirals(few, many) => "{few} + {many} spirals"
  }
}

// What kind of pattern this is, and how hard it is to come by.
pub fn kind(pattern: Pattern) -> Text {
  if entry_for(pattern) is some(entry) {
    return "{entry.series.title}, {entry.rarity.label.lower_ascii()}"
  }

  match pattern {
    :too_young => "It needs a dozen leaves"
    :irregular => "Its youngest leaves keep to no even pattern"
    :spirals(_, _) => "An oddity"
  }
}

// A label that fits in a narrow space.
pub fn short_label(pattern: Pattern) -> Text {
  if pattern is :spirals(few, many) { "{few}+{many}" } else { "" }
}

pub fn leaf_name(leaf: Size, birth_week: Size) -> Text { "Leaf {leaf + 1}, from week {birth_week}" }

pub fn run_of_care(run: Run) -> Text {
  (first, last) = (run.first_week, run.last_week)
  weeks = if first == last { "week {first}" } else { "weeks {first} to {last}" }
  "{run.care.water.label} water and {run.care.light.phrase} in {weeks}"
}

// A line of origin has the names that the parents had then, so it's only used where there are none.
pub fn source(relative: Relative) -> Text {
  match relative.parents {
    :nobody => relative.origin
    :cross(_, _) => "A seedling of a cross"
    :cutting(_, leaf) => "A cutting of leaf {leaf + 1}"
    :recipe(_) => "Grown from a recipe"
  }
}

// What this care does to what the plant has inherited.
pub fn effect(care: Care) -> Text {
  if care == Care {} { return "Buds and speed are just as inherited." }
  buds = difference(care.water.bud * care.light.bud, "smaller", "larger")
  speed = difference(care.water.speed * care.light.speed, "slower", "faster")
  "Buds {buds}, growth {speed}."
}

fn difference(parts_in_10_000: Int, less: Str, more: Str) -> Text {
  percent = (parts_in_10_000 + 50) / 100 - 100
  "{percent.abs()}% {if percent < 0 { less } else { more }}"
}
