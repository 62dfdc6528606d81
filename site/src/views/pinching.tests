// Pinching off a leaf, from its card to the sill, the close-up and the fallen leaves.
import json
import test_tabs { BrowserTab, css }
import ../garden { Garden }
import ../paint/closeup { half_width }
import ../rosette { Blade, Point, Rosette }
import ../starters
import ../visits {
  choose, generation, give_away, names, open_recipe, pass_weeks, recipe_lines, sow_from_packet,
  tap_picture, text_of, visit, visit_by_phone,
}

with test_tabs

const pinch_button = "Pinch it off and root it"

fn still_visit() -> BrowserTab {
  tab = visit()
  tab.set_reduced_motion(true)
  tab
}

// A leaf's number counts from 1 here, as it does on the page.
fn card_number(tab: BrowserTab) -> Int {
  text_of(tab, ".leaf-card h3").cut(',').0.strip_prefix("Leaf ")?.to_int() else panic("no number")
}

// Where a leaf of the chosen plant would be in the week that's shown, if it had never been pinched.
fn blade_of(tab: BrowserTab, number: Int) -> Blade {
  garden = tab.stored(:local, "windowsill")
      .map(save => json.try_decode<Garden>(save) else panic("unread"))
    else starters.first_garden()
  name = tab.value("Name")
  pot = garden.pots().first_where(pot => pot.name == name) else panic("no plant is chosen")
  week = tab.value("Week to look at").to_float() else panic("no week is shown")
  Rosette.of(pot.plant, week).blade(number - 1) else panic("the leaf has fallen")
}

// Returns the number on the card afterward.
fn tap_at(tab: BrowserTab, at: Point) -> Int {
  tap_picture(tab, 0.5 + at.x / half_width / 2.0, 0.5 + at.y / half_width / 2.0)
  card_number(tab)
}

fn pick(tab: BrowserTab, number: Int) {
  expect tap_at(tab, blade_of(tab, number).middle()) == number
}

fn step_to(tab: BrowserTab, number: Int) {
  steps = number - card_number(tab)
  for _ in 0..steps.abs() {
    tab.click(if steps < 0 { "Older leaf" } else { "Younger leaf" })
  }

  expect card_number(tab) == number
}

fn pinch(tab: BrowserTab, number: Int) {
  pick(tab, number)
  tab.click(pinch_button)
}

test "a pinched leaf becomes the chosen plant, with its origin and its parent" {
  set_time_limit(120s)
  tab = still_visit()
  expect not tab.is_visible(pinch_button)
  pick(tab, 210)
  expect text_of(tab, ".leaf-card h3") == "Leaf 210, from week 16"
  tab.press_in(pinch_button, "enter")
  expect text_of(tab, ".sill li:nth-child(5) [aria-pressed=true] strong") == "Olive"
  expect tab.is_focused(css(".sill li:nth-child(5) button"))
  expect text_of(tab, "#origin") == "Rooted from leaf 210 of Juniper"
  tab.click("Family")
  expect generation(tab, 1) == ["Juniper 8 + 13 spirals Bud 2, speed 9 A gift from a neighbor"]
  tab.click("Close")
  pass_weeks(tab, 8)
  expect text_of(tab, "#pattern, #leaf-count") == "6 + 10 spirals | Week 8, 103 leaves so far"
}

test "a fallen leaf has no button, and a pinched one starts its cutting from its own bud" {
  set_time_limit(120s)
  tab = still_visit()
  tab.click("Shade")
  pass_weeks(tab, 4)
  tab.click("Root a fallen leaf")
  expect text_of(tab, "#offer").starts_with("Leaves 1 to 296 have fallen.")
  tab.click("Cancel")
  pick(tab, 297)
  expect tab.is_enabled(pinch_button)
  step_to(tab, 296)
  expect not tab.is_visible(pinch_button)
  step_to(tab, 305)
  expect text_of(tab, ".leaf-card h3") == "Leaf 305, from week 23"
  tab.click(pinch_button)
  pass_weeks(tab, 8)
  expect text_of(tab, "#pattern, #leaf-count") == "5 + 9 spirals | Week 8, 105 leaves so far"
  open_recipe(tab, "5 + 9 spirals")
  expect tab.texts(css(".oddities strong")).has("5 + 9 spirals")
  expect recipe_lines(tab)[0].contains("Olive") and recipe_lines(tab).has("From a cutting")
}

test "the button says when the plant is too young or the sill is full, and the leaf stays" {
  set_time_limit(120s)
  tab = still_visit()
  pinch(tab, 210)
  pass_weeks(tab, 5)
  pick(tab, 5)
  expect tab.is_disabled(pinch_button)
  expect text_of(tab, "#pinch-hint") == "The plant must be 6 weeks old."
  pass_weeks(tab, 1)
  expect card_number(tab) == 5
    and tab.is_enabled(pinch_button)
    and text_of(tab, "#pinch-hint") == ""
  for pot in 6..=8 { sow_from_packet(tab, pot) }
  choose(tab, "Olive")
  pick(tab, 5)
  expect tab.is_disabled(pinch_button)
  expect text_of(tab, "#pinch-hint") == "The sill is full. Give a plant away to make room."
}

test "when another tab pinches the picked leaf, the card says so and has no button" {
  set_time_limit(120s)
  (first, second) = (still_visit(), still_visit())
  for tab in [first, second] {
    choose(tab, "Clover")
    pick(tab, 180)
  }

  expect first.is_enabled(pinch_button)
  second.click(pinch_button)
  expect text_of(first, "#pinched") == "Pinched off in week 22"
    and not first.is_visible(pinch_button)
  for tab in [first, second] {
    expect names(tab) == "Juniper | Clover | Button | Ladder | Olive"
  }
}

test "on a phone the button fits, and pressing it brings the cutting into view" {
  tab = visit_by_phone()
  tab.tap("Older leaf")
  expect not tab.overflows_horizontally(css("html, .leaf-card"))
  tab.tap(pinch_button)
  cutting = tab.bounding_box(css(".pot[aria-pressed=true]"))
  expect text_of(tab, "#origin") == "Rooted from leaf 296 of Juniper"
  expect cutting.y >= 0.0 and cutting.y + cutting.height <= tab.bounding_box(css(".controls")).y
}
