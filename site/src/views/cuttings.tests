import test_tabs { BrowserTab, css, wait }
import ../visits {
  choose, fallen_leaf, give_away, names, open_recipe, pass_weeks, recipe_lines, root_leaf,
  sow_from_packet, still_visit, text_of, visit, visit_by_phone,
}

with test_tabs

fn obstacle(tab: BrowserTab) -> Text { text_of(tab, ".cutting-dialog [role=alert]") }

test "neighboring leaves grow different plants, and neither roots again" {
  set_time_limit(120s)
  tab = still_visit()
  tab.click("Root a fallen leaf")
  expect text_of(tab, "#offer").starts_with("Leaves 1 to 205 have fallen.")
  expect tab.count(css(".tray input")) == 205
    and text_of(tab, "#choice") == "Leaf 205, from week 16"
  tab.click(fallen_leaf(66))
  expect text_of(tab, "#choice") == "Leaf 66, from week 6"
  expect not tab.has_text(css(".cutting-dialog"), "spirals")
  tab.click("Root this leaf")
  expect tab.value("Name") == "Olive"
    and text_of(tab, "#origin") == "Rooted from leaf 66 of Juniper"
  choose(tab, "Juniper")
  root_leaf(tab, 67)
  tab.reload()
  tab.click("Root a fallen leaf")
  expect text_of(tab, "#choice") == "Leaf 205, from week 16" and tab.count(css(".rooted")) == 2
  for leaf_number in [66, 67] {
    tab.click("Leaf {leaf_number}, from week 6, rooted")
    expect obstacle(tab) == "Leaf {leaf_number} has been rooted."
      and tab.is_disabled("Root this leaf")
  }

  tab.click("Cancel")
  pass_weeks(tab, 8)
  choose(tab, "Olive")
  expect text_of(tab, "#pattern, #leaf-count") == "7 + 11 spirals | Week 8, 102 leaves so far"
  choose(tab, "Thimble")
  expect text_of(tab, "#pattern, #leaf-count") == "5 + 8 spirals | Week 8, 105 leaves so far"
  open_recipe(tab, "7 + 11 spirals")
  expect recipe_lines(tab)[1..]
    == ["2 of 9", "9 of 9", "From a cutting", "Steady water and bright light in weeks 1 to 8"]
}

test "the weeks wait while a leaf is chosen, and canceling roots nothing" {
  tab = visit()
  tab.click("Let it grow")
  tab.click("Root a fallen leaf")
  week = text_of(tab, "#leaf-count")
  wait(5s)
  tab.press("escape")
  expect text_of(tab, "#leaf-count") == week and tab.is_visible("Let it grow")
  expect names(tab) == "Juniper | Clover | Button | Ladder"
}

fn is_choice_in_sight(tab: BrowserTab) -> Bool {
  (frame, leaf) = (tab.bounding_box(css(".tray")), tab.bounding_box(css(".tray :checked")))
  frame.y <= leaf.y and leaf.y + leaf.height <= frame.y + frame.height
}

test "the keys go by a leaf, by a week or to either end, and the tray follows" {
  tab = visit()
  tab.resize(390, 600)
  tab.click("Root a fallen leaf")
  expect tab.is_focused(fallen_leaf(205))
  for (key, leaf_number) in [
    ("left", 204), ("home", 1), ("up", 1), ("right", 2), ("down", 4), ("right", 5), ("up", 2),
    ("end", 205), ("down", 205),
  ] {
    tab.press(key)
    expect text_of(tab, "#choice").starts_with("Leaf {leaf_number},")
    expect tab.is_focused(fallen_leaf(leaf_number)) and is_choice_in_sight(tab)
  }
}

test "on a phone the dialog fits, and a tap that misses by a leaf can be put right" {
  tab = visit_by_phone()
  tab.tap("Root a fallen leaf")
  expect is_choice_in_sight(tab) and not tab.overflows_horizontally(css(".tray"))
  for box in tab.bounding_boxes(css(".cutting-dialog, .cutting-dialog button")) {
    expect box.x >= 0.0 and box.x + box.width <= 390.0 and box.y + box.height <= 800.0
  }

  tab.tap(fallen_leaf(67))
  tab.scroll_by(css(".tray"), 0.0, 900.0)
  for button in ["Leaf after", "Leaf before", "Leaf before"] { tab.tap(button) }
  expect is_choice_in_sight(tab)
  tab.tap("Root this leaf")
  expect text_of(tab, "#origin") == "Rooted from leaf 66 of Juniper"
}

// How many pixels tall the first leaf of a week's row is.
fn drawn_length(tab: BrowserTab, week: Int) -> Int {
  canvas = css(".week:nth-child({week + 1}) canvas")
  box = tab.bounding_box(canvas)
  heights = List.filled_by(80, i => box.height - 0.5 - F64(i)).filter(y => y > 0.0)
  heights.count(y => tab.color_at(canvas, box.width / 28.0, y).a > 128)
}

// Juniper's buds shrink to 600 by week 9, and full sun takes them to 496 by week 13.
test "a leaf with a larger bud is drawn larger" {
  tab = visit()
  tab.click("Root a fallen leaf")
  lengths = [0, 3, 6, 10, 14].map(week => drawn_length(tab, week))
  expect every i in 1..5 { lengths[i] + 3 <= lengths[i - 1] }
  expect drawn_length(tab, 16) == lengths[4]
}

test "when another tab roots the chosen leaf, the dialog says so and stays on it" {
  set_time_limit(120s)
  (tab, other) = (visit(), visit())
  tab.click("Root a fallen leaf")
  leaf_number = each(66, 205)
  if leaf_number == 66 { tab.click(fallen_leaf(66)) }
  root_leaf(other, leaf_number)
  expect obstacle(tab) == "Leaf {leaf_number} has been rooted."
    and tab.is_disabled("Root this leaf")
  expect text_of(tab, "#choice").starts_with("Leaf {leaf_number},")
  expect names(tab) == "Juniper | Clover | Button | Ladder | Olive"
}

test "a rooted leaf is the reason that's given, even once its cutting has filled the sill" {
  set_time_limit(120s)
  (tab, other) = (visit(), visit())
  tab.click("Root a fallen leaf")
  for pot in 5..=7 { sow_from_packet(other, pot) }
  choose(other, "Juniper")
  root_leaf(other, 205)
  expect obstacle(tab) == "Leaf 205 has been rooted."
  tab.click("Leaf before")
  expect obstacle(tab) == "The sill is full. Give a plant away to make room."
}

test "the dialog says when another tab takes the last pot, or the plant" {
  set_time_limit(120s)
  (tab, other) = (visit(), visit())
  tab.click("Root a fallen leaf")
  for pot in 5..=8 { sow_from_packet(other, pot) }
  expect obstacle(tab) == "The sill is full. Give a plant away to make room."
  expect tab.is_disabled("Root this leaf")
  give_away(other)
  expect obstacle(tab) == "" and tab.is_enabled("Root this leaf")
  choose(other, "Juniper")
  give_away(other)
  expect obstacle(tab) == "That plant has been given away." and not tab.is_visible("Root this leaf")
  tab.click("Cancel")
  expect tab.count(css(".cutting-dialog")) == 0 and tab.count(css(".pot strong")) == 6
}
