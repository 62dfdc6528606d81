import random
import test_tabs { BrowserTab, css, wait }
import ../visits { choose, grow_again, pass_weeks, root_youngest, text_of, visit, visit_by_phone }

with test_tabs

test "care belongs to one plant, says what it does, and outlasts a reload" {
  tab = visit()
  choose(tab, "Clover")
  expect text_of(tab, ".genes dd") == "5 of 9 | 7 of 9" and tab.count(css(".dots .filled")) == 12
  expect text_of(tab, "#effect") == "Buds and speed are just as inherited."
  tab.click("Generous")
  tab.click("Full sun")

  // 106% of 78% is 83%, and 130% of 94% is 122%.
  expect text_of(tab, "#effect") == "Buds 17% smaller, growth 22% faster."
  choose(tab, "Button")
  expect text_of(tab, ".segmented [aria-pressed=true]") == "Steady | Bright"
  tab.reload()
  choose(tab, "Clover")
  expect text_of(tab, ".segmented [aria-pressed=true]") == "Generous | Full sun"
}

test "full sun turns two ranks into pairs, but only as the weeks pass" {
  tab = visit()
  choose(tab, "Ladder")
  tab.click("Full sun")
  expect text_of(tab, "#pattern") == "Two ranks"
  pass_weeks(tab, 5)
  expect text_of(tab, "#pattern") == "Pairs"
  expect text_of(tab, ".pot[aria-pressed=true] small") == "Pairs"
}

test "a plant can be renamed, but not to nothing" {
  tab = visit()
  tab.type("Name", "  Old Faithful ")
  expect tab.texts(css(".pot strong"))[0] == "Old Faithful"
  tab.press("tab")
  tab.type("Name", " ")
  tab.click("Steady")
  expect tab.value("Name") == "Old Faithful"
  choose(tab, "Clover")
  expect tab.value("Name") == "Clover"
}

test "rubbing a name out a letter at a time, and leaving, brings back the whole name" {
  tab = visit()
  tab.press_in("Name", "end")
  for _ in 0..7 { tab.press("backspace") }
  expect tab.value("Name") == ""
  tab.press("tab")
  expect tab.value("Name") == "Juniper"
}

test "whatever keys are pressed, a plant is named what's left in the field, or else keeps its name" {
  set_time_limit(120s)
  tab = visit()
  var rng = random.new(1), name: Text = "Juniper", blanks = 0
  for _ in 0..12 {
    tab.press_in("Name", "end")
    for _ in 0..rng.between(1, 12) {
      tab.press(["a", "b", "space", "backspace", "backspace", "backspace"][rng.below(6)])
    }

    left: Text = tab.value("Name").trim()
    if left.is_empty() { blanks += 1 } else { name = left }

    // Closing the page in the middle of typing is one more way to leave the field.
    if rng.chance(0.3) { tab.reload() } else { tab.press("tab") }
    expect tab.value("Name") == name
  }

  expect 2 <= blanks <= 10
}

// Scrolls the rosette and its caption to the top. Next week is in the bar along the bottom.
fn expect_plant_and_care_on_screen(tab: BrowserTab) {
  tab.scroll_by(css(".controls"), 0.0, tab.bounding_box(css(".closeup")).y - 4.0)
  wait(1s)
  bar = tab.bounding_box(css(".controls"))
  boxes = tab.bounding_boxes(css(".closeup, .segmented button"))
  expect boxes.size == 7 and boxes.all(box => box.x >= 0.0 and box.x + box.width <= 390.0)
  for box in boxes { expect box.y >= 0.0 and box.y + box.height <= bar.y }

  button = tab.bounding_box("Next week")
  expect button.y >= bar.y and button.y + button.height <= 800.0
}

test "on a phone, the rosette, the care buttons and Next week are on the screen together" {
  tab = visit_by_phone()
  expect_plant_and_care_on_screen(tab)
  expect tab.bounding_box("Name").y > tab.bounding_box("Full sun").y
}

// Between them these have every shape of caption, and every kind of row of buttons under the
// rosette.
test "a plant of any pattern can be watched on a phone while it's tended" {
  set_time_limit(120s)
  tab = visit_by_phone()
  tab.set_reduced_motion(true)
  for name in ["Ladder", "Button", "Clover", "Juniper"] {
    choose(tab, name)
    expect_plant_and_care_on_screen(tab)
  }

  root_youngest(tab)
  tab.click("Shade")
  for pattern in ["Too young to count", "Irregular"] {
    expect text_of(tab, "#pattern") == pattern
    expect_plant_and_care_on_screen(tab)
    tab.click("Next week")
  }
}

test "on a phone, the note that a plant is following a recipe doesn't push its care off the screen" {
  tab = visit_by_phone()
  grow_again(tab, "8 + 13 spirals")
  expect tab.is_visible("Following a recipe to week 22.")
    and not tab.overflows_horizontally(css("html"))
  expect_plant_and_care_on_screen(tab)
}
