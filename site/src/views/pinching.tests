// Pinching off a leaf, from its card to the sill, the close-up and the fallen leaves.
import test_tabs { BrowserTab, TestColor, css }
import ../old_saves { save_before_pinching, save_before_stubs }
import ../picture { half_width }
import ../pixels { bloom, color_on, is_pinch_mark }
import ../point { Point, polar }
import ../rosette { Blade }
import ../visits {
  blade_of, card_number, choose, fallen_leaf, generation, give_away, names, open_almanac,
  open_recipe, open_save, pass_weeks, recipe_lines, sow_from_packet, step_to, still_visit,
  tap_picture, text_of, visit_by_phone,
}

with test_tabs

const pinch_button = "Pinch it off and root it"

// Returns the number on the card afterward.
fn tap_at(tab: BrowserTab, at: Point) -> Int {
  tap_picture(tab, 0.5 + at.x / half_width / 2.0, 0.5 + at.y / half_width / 2.0)
  card_number(tab)
}

// A `leaf_number` counts from 1, as the page does.
fn pick(tab: BrowserTab, leaf_number: Int) {
  expect tap_at(tab, blade_of(tab, leaf_number).middle()) == leaf_number
}

fn pinch(tab: BrowserTab, leaf_number: Int) {
  pick(tab, leaf_number)
  tab.click(pinch_button)
}

test "a pinched leaf becomes the chosen plant, with its origin and its parent" {
  set_time_limit(120s)
  tab = still_visit()
  expect not tab.is_visible(pinch_button)
  pick(tab, 210)
  expect text_of(tab, ".leaf-card h3") == "Leaf 210, from week 16"
  tab.press_in(pinch_button, "enter")
  expect text_of(tab, ".sill li:nth-child(5) [aria-pressed=true] strong") == "Olive"
  expect tab.is_focused(css(".sill li:nth-child(5) button"))
  expect text_of(tab, "#origin") == "Rooted from leaf 210 of Juniper"
  tab.click("Family")
  expect generation(tab, 1) == ["Juniper 8 + 13 spirals Bud 2, speed 9 A gift from a neighbor"]
  tab.click("Close")
  pass_weeks(tab, 8)
  expect text_of(tab, "#pattern, #leaf-count") == "6 + 10 spirals | Week 8, 103 leaves so far"
}

test "a fallen leaf has no button, and a pinched one starts its cutting from its own bud" {
  set_time_limit(120s)
  tab = still_visit()
  tab.click("Shade")
  pass_weeks(tab, 4)
  tab.click("Root a fallen leaf")
  expect text_of(tab, "#offer").starts_with("Leaves 1 to 296 have fallen.")
  tab.click("Cancel")
  pick(tab, 297)
  expect tab.is_enabled(pinch_button)
  step_to(tab, 296)
  expect not tab.is_visible(pinch_button)
  step_to(tab, 305)
  expect text_of(tab, ".leaf-card h3") == "Leaf 305, from week 23"
  tab.click(pinch_button)
  pass_weeks(tab, 8)
  expect text_of(tab, "#pattern, #leaf-count") == "5 + 9 spirals | Week 8, 105 leaves so far"
  open_recipe(tab, "5 + 9 spirals")
  expect tab.texts(css(".oddities strong")).has("5 + 9 spirals")
  expect recipe_lines(tab)[0].contains("Olive") and recipe_lines(tab).has("From a cutting")
}

test "the button says when the plant is too young or the sill is full, and the leaf stays" {
  set_time_limit(120s)
  tab = still_visit()
  pinch(tab, 210)
  pass_weeks(tab, 5)
  pick(tab, 5)
  expect tab.is_disabled(pinch_button)
  expect text_of(tab, "#pinch-hint") == "The plant must be 6 weeks old."
  pass_weeks(tab, 1)
  expect card_number(tab) == 5
    and tab.is_enabled(pinch_button)
    and text_of(tab, "#pinch-hint") == ""
  for pot in 6..=8 { sow_from_packet(tab, pot) }
  choose(tab, "Olive")
  pick(tab, 5)
  expect tab.is_disabled(pinch_button)
  expect text_of(tab, "#pinch-hint") == "The sill is full. Give a plant away to make room."
}

test "when another tab pinches the picked leaf, the card says so and has no button" {
  set_time_limit(120s)
  (first, second) = (still_visit(), still_visit())
  for tab in [first, second] {
    choose(tab, "Clover")
    pick(tab, 180)
  }

  expect first.is_enabled(pinch_button)
  second.click(pinch_button)
  expect text_of(first, "#pinched") == "Pinched off in week 22"
    and not first.is_visible(pinch_button)
  for tab in [first, second] {
    expect names(tab) == "Juniper | Clover | Button | Ladder | Olive"
  }
}

test "on a phone the button fits, and pressing it brings the cutting into view" {
  tab = visit_by_phone()
  tab.tap("Older leaf")
  expect not tab.overflows_horizontally(css("html, .leaf-card"))
  tab.tap(pinch_button)
  cutting = tab.bounding_box(css(".pot[aria-pressed=true]"))
  expect text_of(tab, "#origin") == "Rooted from leaf 296 of Juniper"
  expect cutting.y >= 0.0 and cutting.y + cutting.height <= tab.bounding_box(css(".controls")).y
}

// The close-up's color at a leaf's middle, in the week that's shown.
fn color_of(tab: BrowserTab, leaf_number: Int) -> TestColor {
  color_on(tab, "#leaves", blade_of(tab, leaf_number).middle())
}

// The colors on a grid over the first pot's rosette.
fn sill_colors(tab: BrowserTab) -> List<TestColor> {
  pot = css(".sill li:first-child canvas")
  size = tab.bounding_box(pot).width
  List.filled_by(144, i => tab.color_at(pot, size * F64(i % 12) / 12.0, size * F64(i / 12) / 15.0))
}

// How many of the outermost leaves carry a spiral's number. Beside the digits, that's a white disc.
fn numbers_shown(tab: BrowserTab) -> Int {
  List.filled_by(21, i => blade_of(tab, 206 + i).middle()).count(at => {
    [-0.04, 0.04].all(off => color_on(tab, "#lines", Point { ..at, y: at.y + off }).a == 255)
  })
}

test "a pinched blade is gone after a reload, but its card and the earlier weeks still have it" {
  set_time_limit(120s)
  tab = still_visit()
  (on_sill, today) = (sill_colors(tab), color_of(tab, 220))
  tab.type("Week to look at", "21")
  week_before = color_of(tab, 220)
  tab.click("Back to today")
  pinch(tab, 220)
  tab.reload()
  choose(tab, "Juniper")
  expect sill_colors(tab) != on_sill and color_of(tab, 220) != today
  for (button, count) in [("8 clockwise", 8), ("13 counterclockwise", 13)] {
    tab.click(button)
    expect numbers_shown(tab) == count
  }

  // Leaf 207 lay beneath it.
  tab.click("None")
  gap = blade_of(tab, 220)
  expect tap_at(tab, gap.middle()) == 207
  for part in [0.8, 0.9, 0.98] {
    for aside in [-5.0, 0.0, 5.0] {
      expect tap_at(tab, polar(gap.degrees + aside, part * gap.length)) != 220
    }
  }

  // Leaf 228 has it as a neighbor. For that and for its own card, its number is on its stub.
  pick(tab, 228)
  expect color_on(tab, "#lines", blade_of(tab, 215).middle()).a == 255
  expect color_on(tab, "#lines", gap.middle()).a == 0
  expect color_on(tab, "#lines", near_base(gap)).a == 255
  step_to(tab, 220)
  expect color_on(tab, "#lines", gap.middle()).a == 0
  expect color_on(tab, "#lines", near_base(gap)).a == 255
  expect text_of(tab, "#pinched") == "Pinched off in week 22" and not tab.is_visible(pinch_button)

  tab.click("Follow the newest leaf")
  tab.click("Both")
  tab.type("Week to look at", "21")
  pick(tab, 220)
  expect color_of(tab, 220) == week_before and not tab.is_visible(pinch_button)

  // A leaf that's still on the plant only has its button today.
  step_to(tab, 221)
  expect not tab.is_visible(pinch_button) and tab.count(css("#pinched")) == 0
  tab.click("Back to today")
  expect tab.is_enabled(pinch_button)
}

test "pinched leaves show as rooted from the week when they would have fallen" {
  set_time_limit(120s)
  tab = still_visit()
  for leaf_number in [210, 219] {
    pinch(tab, leaf_number)
    choose(tab, "Juniper")
  }

  tab.click("Root a fallen leaf")
  expect text_of(tab, "#offer").starts_with("Leaves 1 to 205 have fallen.")
  expect tab.count(css(".tray input")) == 205 and tab.count(css(".rooted")) == 0
  tab.click("Cancel")
  pass_weeks(tab, 1)
  tab.click("Root a fallen leaf")
  expect text_of(tab, "#offer").starts_with("Leaves 1 to 219 have fallen.")
  expect text_of(tab, "#choice").starts_with("Leaf 218,") and tab.count(css(".rooted")) == 2
  for leaf_number in [210, 219] {
    expect tab.name_of(fallen_leaf(leaf_number)).ends_with(", rooted")
    tab.click(fallen_leaf(leaf_number))
    expect tab.is_disabled("Root this leaf")
  }
}

test "a plant in flower gives a leaf in week 52, and keeps its flower" {
  set_time_limit(120s)
  tab = still_visit()
  pass_weeks(tab, 30)
  (flower, today) = (color_on(tab, "#leaves", bloom), color_of(tab, 630))
  tab.type("Week to look at", "51")
  week_before = color_of(tab, 630)
  tab.click("Back to today")
  pick(tab, 630)
  expect text_of(tab, ".leaf-card h3") == "Leaf 630, from week 46"
  tab.click(pinch_button)
  expect names(tab) == "Juniper | Clover | Button | Ladder | Olive"
  choose(tab, "Juniper")
  expect flower.a == 255 and color_on(tab, "#leaves", bloom) == flower
  expect color_of(tab, 630) != today and tap_at(tab, blade_of(tab, 630).middle()) != 630
  tab.type("Week to look at", "51")
  expect color_of(tab, 630) == week_before
  pick(tab, 630)
  tab.click("Back to today")
  expect text_of(tab, "#pinched") == "Pinched off in week 52"
}

test "an old save has every leaf, and its rooted one isn't said to be pinched" {
  set_time_limit(120s)
  tab = still_visit()
  (on_sill, oldest) = (sill_colors(tab), color_of(tab, 206))
  open_save(tab, save_before_pinching)
  expect names(tab) == "Juniper | Clover | Button | Ladder | Olive"
  expect sill_colors(tab) == on_sill and color_of(tab, 206) == oldest
  tab.click("Root a fallen leaf")
  expect tab.name_of(css(".rooted")) == "Leaf 205, from week 16, rooted"
  tab.click("Cancel")
  pick(tab, 206)
  step_to(tab, 205)
  expect tab.count(css("#pinched")) == 0 and not tab.is_visible(pinch_button)
  step_to(tab, 206)
  tab.click(pinch_button)
  expect text_of(tab, "#origin") == "Rooted from leaf 206 of Juniper"
}

// Whether a traced line has a pinch's red mark where it meets this leaf.
fn is_marked(tab: BrowserTab, leaf_number: Int) -> Bool {
  is_pinch_mark(color_on(tab, "#lines", blade_of(tab, leaf_number).middle()))
}

fn near_base(blade: Blade) -> Point { polar(blade.degrees, 0.46 * blade.length) }

const base_note = "Its base still crowds and counts."

test "with all its leaves pinched off, Ladder's two ranks are two rows of stubs" {
  set_time_limit(180s)
  tab = still_visit()
  for leaf_number in reverse 111..=124 {
    choose(tab, "Ladder")
    step_to(tab, 123)
    step_to(tab, leaf_number)
    tab.click(pinch_button)
    give_away(tab)
  }

  choose(tab, "Ladder")
  expect text_of(tab, "#pattern") == "Two ranks"
  for leaf_number in 111..=124 { expect is_marked(tab, leaf_number) }

  // The soil on the sill is as dark as 61 in red, and less in green.
  pot = css(".sill li:nth-child(4) canvas")
  size = tab.bounding_box(pot).width
  for x in [0.38, 0.62] { expect tab.color_at(pot, x * size, 0.43 * size).g > 60 }

  tab.click("None")
  for leaf_number in 111..=124 {
    expect color_on(tab, "#leaves", near_base(blade_of(tab, leaf_number))).a == 255
    expect color_on(tab, "#lines", blade_of(tab, leaf_number).middle()).a == 0
  }

  for leaf_number in [111, 112] { expect color_of(tab, leaf_number).a == 0 }

  for leaf_number in [111, 112, 117] {
    expect tap_at(tab, near_base(blade_of(tab, leaf_number))) == leaf_number
    expect text_of(tab, "#pinched, #base") == "Pinched off in week 22 | {base_note}"
    expect not tab.is_visible(pinch_button)
  }

  tab.type("Week to look at", "21")
  expect text_of(tab, "#pinched, #base") == "Pinched off in week 22"
  tab.click("Follow the newest leaf")
  tab.click("2 ranks")
  for leaf_number in 111..=118 {
    expect color_of(tab, leaf_number).a == 255 and not is_marked(tab, leaf_number)
  }
}

test "a pinched leaf's base crowds and counts until the week when the leaf would have fallen" {
  set_time_limit(120s)
  tab = still_visit()
  choose(tab, "Ladder")
  for leaf_number in [123, 124] { step_to(tab, leaf_number) }
  tab.click(pinch_button)
  choose(tab, "Ladder")
  for week in 22..=24 {
    expect is_marked(tab, 124) and not is_marked(tab, 123)
    if week == 23 {
      expect text_of(tab, "#pattern, #leaf-count") == "Two ranks | Week 23, 130 leaves so far"
      step_to(tab, 125)
      expect text_of(tab, "#birth").ends_with("180° round from leaf 124.")
      step_to(tab, 124)
      expect text_of(tab, "#base") == base_note
      tab.click("Follow the newest leaf")
    }

    pass_weeks(tab, 1)
  }

  step_to(tab, 124)
  expect text_of(tab, "#pinched, #base") == "Pinched off in week 22"
  tab.type("Week to look at", "24")
  expect text_of(tab, "#base") == base_note
  tab.click("Root a fallen leaf")
  expect tab.name_of(fallen_leaf(124)).ends_with(", rooted")
}

test "an old save's pinches get stubs, and it grows on with nothing lost" {
  set_time_limit(120s)
  tab = still_visit()
  open_almanac(tab)
  almanac = text_of(tab, ".found")
  open_save(tab, save_before_stubs)
  six_plants = "Juniper | Clover | Button | Ladder | Olive | Thimble"
  expect names(tab) == six_plants
  open_almanac(tab)
  expect text_of(tab, ".found") == almanac
  tab.click("Close")
  for (name, leaf_number) in [("Juniper", 210), ("Ladder", 124)] {
    choose(tab, name)
    if leaf_number == 210 { pick(tab, 211) } else { pick(tab, 123) }
    step_to(tab, leaf_number)
    expect text_of(tab, "#pinched, #base") == "Pinched off in week 22 | {base_note}"
    expect not tab.is_visible(pinch_button)
  }

  tab.click("Follow the newest leaf")
  stub = blade_of(tab, 124)
  expect tap_at(tab, polar(stub.degrees, 0.3 * stub.length)) == 124 and tab.is_visible(base_note)
  expect tab.is_visible("Follow the newest leaf")
  pass_weeks(tab, 1)
  tab.reload()
  expect names(tab) == six_plants and text_of(tab, "#leaf-count").starts_with("Week 23,")
}
