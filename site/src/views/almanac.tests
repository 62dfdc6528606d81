import test_tabs { css }
import ../visits { choose, pass_weeks, text_of, visit }

with test_tabs

test "the almanac starts with what the first plants have held, and hints at the rest" {
  tab = visit()
  tab.click("Almanac: 5 of 19")
  expect text_of(tab, ".found strong")
    == "Two ranks | Pairs | 3 + 5 spirals | 5 + 8 spirals | 8 + 13 spirals"

  // Juniper had 5 + 8 in weeks 7 to 11, and has had 8 + 13 in weeks 12 to 22.
  expect tab.texts(css(".found small"))[3..] == [
    "Juniper held it for 5 weeks. Bud 2, speed 9.",
    "Juniper held it for 11 weeks. Bud 2, speed 9.",
  ]
  expect tab.count(css(".missing")) == 14 and tab.is_visible("None yet.")
  tab.click("Close")
  expect tab.count(css(".found")) == 0
}

test "a new pattern is announced once, and stays when its plant has gone" {
  tab = visit()
  tab.set_reduced_motion(true)
  choose(tab, "Button")
  tab.click("Full sun")
  pass_weeks(tab, 7)
  expect tab.count(css(".toast")) == 1
  expect tab.has_text(css(".toast"), "New in the almanac: 2 + 3 spirals, grown by Button.")
  tab.click("Give away")
  tab.click("Give it away")
  tab.reload()
  tab.click("Almanac: 6 of 19")
  expect tab.texts(css(".found strong")).has("2 + 3 spirals")
}
