import random
import test_tabs { BrowserTab, css }
import ../pixels { color_on, heart }
import ../visits { choose, pass_weeks, root_youngest, still_visit, tap_picture, text_of, visit }

with test_tabs

// Juniper's three newest leaves are at 326°, 188° and 51°.
test "the card starts at the newest leaf, and shows it in the gap that it took" {
  tab = visit()
  expect text_of(tab, ".leaf-card h3") == "Leaf 297, from week 22"
    and tab.is_disabled("Younger leaf")
  expect text_of(tab, "#birth")
    == "It took the least crowded of 360 places, 137° round from leaf 296."
  tab.click("Older leaf")
  expect text_of(tab, "#birth")
    == "It took the least crowded of 360 places, 138° round from leaf 295."

  // The white bud is just past six o'clock.
  size = tab.bounding_box(css("#tip")).width
  expect tab.color_at(css("#tip"), 0.47 * size, 0.713 * size).b == 240

  // Beyond it there's only the dark background, since no ridge of crowding stood there.
  expect tab.color_at(css("#tip"), 0.451 * size, 0.847 * size).r == 29
}

test "a leaf keeps its number as the weeks go by, and can't be picked before its birth" {
  tab = visit()

  // Leaf 243 is at 296°, and its middle is 0.45 of the way out.
  tap_picture(tab, 0.32, 0.41)
  expect text_of(tab, ".leaf-card h3") == "Leaf 243, from week 19"
  tab.type("Week to look at", "15")
  expect text_of(tab, ".leaf-card h3") == "Leaf 199, from week 15"
  tab.click("Next week")
  expect text_of(tab, ".leaf-card h3") == "Leaf 243, from week 19"
  tap_picture(tab, 0.02, 0.02)
  expect text_of(tab, ".leaf-card h3").ends_with("from week 23")
  choose(tab, "Ladder")
  expect text_of(tab, "#birth").contains("180° round")
}

// With no spirals traced, all that's drawn over the leaves is for a picked one. Its number may move
// out to make way, but its outline starts at the very middle, as every leaf's does.
fn is_heart_marked(tab: BrowserTab) -> Bool { color_on(tab, "#lines", heart).a > 0 }

test "the keyboard can unpick a leaf, and the card then follows the newest again" {
  tab = visit()
  tab.press_in("None", "enter")
  expect not tab.is_visible("Follow the newest leaf")
  tab.press_in("Older leaf", "enter")
  expect text_of(tab, ".leaf-card h3") == "Leaf 296, from week 22" and is_heart_marked(tab)
  for _ in 0..2 { tab.press("tab") }
  expect tab.is_focused("Follow the newest leaf")
  tab.press("enter")
  expect text_of(tab, ".leaf-card h3") == "Leaf 297, from week 22" and not is_heart_marked(tab)
  expect not tab.is_visible("Follow the newest leaf") and tab.is_focused(css(".leaf-card"))
  tab.press_in("Next week", "enter")
  expect text_of(tab, "#leaf-count") == "Week 23, 311 leaves so far"
  expect text_of(tab, ".leaf-card h3") == "Leaf 311, from week 23"
}

test "a cutting's only leaf can be unpicked, and the focus stays in a card with no live button" {
  tab = visit()
  root_youngest(tab)
  tap_picture(tab, 0.5, 0.42)
  tab.click("Follow the newest leaf")
  expect tab.is_disabled("Older leaf") and tab.is_disabled("Younger leaf")
  expect not tab.is_visible("Follow the newest leaf") and tab.is_focused(css(".leaf-card"))
}

test "an old leaf's card shows the crowding at its birth, and not today's" {
  tab = still_visit()
  root_youngest(tab)
  pass_weeks(tab, 4)
  tab.type("Week to look at", "1")
  while not text_of(tab, ".leaf-card h3").starts_with("Leaf 2,") { tab.click("Older leaf") }

  // The second leaf met just one ridge, straight up, where the first leaf is.
  size = tab.bounding_box(css("#tip")).width
  expect tab.color_at(css("#tip"), 0.5 * size, 0.12 * size).r > 200
  expect tab.color_at(css("#tip"), 0.5 * size, 0.88 * size).r == 29
}

// Ladder's odd leaves lie in a stack that points to the right, with leaf 111 at the bottom.
test "a tap on a leaf's tip or its side picks that leaf, and one beside it picks none" {
  tab = visit()
  choose(tab, "Ladder")
  tap_picture(tab, 0.855, 0.494)
  expect text_of(tab, ".leaf-card h3").starts_with("Leaf 113,")
  tap_picture(tab, 0.764, 0.63)
  expect text_of(tab, ".leaf-card h3").starts_with("Leaf 111,")
  tap_picture(tab, 0.855, 0.494)
  tap_picture(tab, 0.886, 0.614)
  expect text_of(tab, ".leaf-card h3").starts_with("Leaf 124,")
}

data Spot { x: F64, y: F64, card: Text }

// Scatters spots over the picture, each with the card that it should bring up. That's found by eye:
// the buttons light up each leaf in turn, youngest first, and the first to cover a spot is on top.
fn spots_by_eye(tab: BrowserTab, count: Int) -> List<Spot> {
  size = tab.bounding_box(css(".layers")).width
  var rng = random.new(1), spots = List<Spot>(), waiting = List<Spot>()
  for _ in 0..count {
    (x, y) = (0.1 + 0.8 * rng.float(), 0.1 + 0.8 * rng.float())

    // With no leaf picked, the card has the newest.
    spot = Spot { x, y, card: text_of(tab, ".leaf-card h3") }
    match tab.color_at(css("#leaves"), x * size, y * size).a {
      0 => spots.push(spot)
      255 => waiting.push(spot)
      else => continue
    }
  }

  tab.click("Older leaf")
  tab.click("Younger leaf")
  while not waiting.is_empty() {
    card = text_of(tab, ".leaf-card h3")
    for spot in replace(edit waiting, []) {
      // A lit leaf has a thin wash over it. Its edge and the badges hide what's under them.
      match tab.color_at(css("#lines"), spot.x * size, spot.y * size).a {
        0 => waiting.push(spot)
        76 | 77 => spots.push(Spot { ..spot, card })
        else => continue
      }
    }

    tab.click("Older leaf")
  }

  spots
}

test "a tap anywhere picks the leaf that's seen there, whatever the leaves' shape and pattern" {
  set_time_limit(180s)
  tab = still_visit()
  (name, week) = each(("Ladder", "22"), ("Button", "22"), ("Juniper", "4"))
  choose(tab, name)
  tab.type("Week to look at", week)
  tab.click("None")
  spots = spots_by_eye(tab, 30)
  expect Set.of(spots.map(spot => spot.card)).size >= 4
  for spot in spots {
    tap_picture(tab, 0.02, 0.02)
    tap_picture(tab, spot.x, spot.y)
    expect text_of(tab, ".leaf-card h3") == spot.card
  }
}
