import test_tabs { css }
import ../old_saves { save_before_recipes }
import ../visits {
  choose, generation, give_away, open_almanac, open_recipe, open_save, pass_weeks, recipe_lines,
  root_leaf, still_visit, text_of, visit, visit_by_phone,
}

with test_tabs

test "the almanac starts with what the first plants have held, and hints at the rest" {
  tab = visit()
  tab.click("Almanac: 5 of 19")
  expect text_of(tab, ".found strong")
    == "Two ranks | Pairs | 3 + 5 spirals | 5 + 8 spirals | 8 + 13 spirals"

  // Juniper had 5 + 8 in weeks 7 to 11, and has had 8 + 13 in weeks 12 to 22.
  expect tab.texts(css(".found small"))[3..] == [
    "Juniper held it for 5 weeks. Bud 2, speed 9.",
    "Juniper held it for 11 weeks. Bud 2, speed 9.",
  ]
  expect tab.count(css(".missing")) == 14 and tab.is_visible("None yet.")
  tab.click("Close")
  expect tab.count(css(".found")) == 0
}

test "a new pattern is announced once, and stays when its plant has gone" {
  tab = still_visit()
  choose(tab, "Button")
  tab.click("Full sun")
  pass_weeks(tab, 7)
  expect tab.count(css(".toast")) == 1
  expect tab.has_text(css(".toast"), "New in the almanac: 2 + 3 spirals, grown by Button.")
  give_away(tab)
  tab.reload()
  tab.click("Almanac: 6 of 19")
  expect tab.texts(css(".found strong")).has("2 + 3 spirals")
}

test "a recipe has the genes, the start and a line for each run of care" {
  tab = visit()
  open_recipe(tab, "8 + 13 spirals")
  expect recipe_lines(tab) == [
    "Juniper held it for 11 weeks.",
    "2 of 9",
    "9 of 9",
    "From seed",
    "Steady water and bright light in weeks 1 to 10",
    "Generous water and full sun in weeks 11 to 22",
  ]
  tab.press("escape")
  expect tab.is_focused("Recipe for 8 + 13 spirals")

  // This one stops at its portrait's week, though Juniper has grown on.
  tab.click("Recipe for 5 + 8 spirals")
  expect recipe_lines(tab).last() == "Generous water and full sun in week 11"
}

test "on a phone, a tap on an entry's portrait opens a recipe that fits" {
  tab = visit_by_phone()
  open_almanac(tab)
  tab.finger_down(css(".almanac ul:first-of-type li:first-child"), 60.0, 50.0)
  tab.finger_up()
  expect text_of(tab, ".recipe h2") == "Two ranks"
  box = tab.bounding_box(css(".recipe"))
  expect box.x >= 0.0
    and box.x + box.width <= 390.0
    and not tab.overflows_horizontally(css(".recipe"))
}

test "an old save's entries have no recipes, until a plant that holds their count takes them over" {
  set_time_limit(120s)
  tab = still_visit()
  open_save(tab, save_before_recipes)
  open_almanac(tab)
  expect tab.texts(css(".no-recipe")) == List.filled(5, "No recipe was kept")
  expect tab.count(css(".found button")) == 0
  tab.click("Close")
  pass_weeks(tab, 1)
  open_almanac(tab)
  expect text_of(tab, ".found:has(.no-recipe) strong") == "5 + 8 spirals"
  for label in ["Two ranks", "Pairs", "3 + 5 spirals", "8 + 13 spirals"] {
    tab.click("Recipe for {label}")
    expect text_of(tab, ".recipe li").ends_with(" to 23")
    tab.click("Back")
  }

  tab.click("Close")
  root_leaf(tab, 67)
  pass_weeks(tab, 6)
  open_recipe(tab, "5 + 8 spirals")
  expect text_of(tab, "#holder, #start") == "Olive held it for 3 weeks. | From a cutting"
  for button in ["Back", "Close", "Family"] { tab.click(button) }
  expect generation(tab, 1) == ["Juniper 8 + 13 spirals Bud 2, speed 9 A gift from a neighbor"]
}
