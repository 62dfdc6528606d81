import test_tabs { css, wait }
import ../genes { Genes }
import ../old_saves { save_before_potting_credit }
import ../plant { Plant }
import ../visits {
  choose, open_save, pass_weeks, root_youngest, sow_from_packet, still_visit, text_of, visit,
  visit_with,
}

with test_tabs

test "tapping a plant shows the week when care changed its pattern, and the weeks either side" {
  tab = visit()
  expect text_of(tab, ".turn h3") == "Care changed its pattern in week 12"
  expect text_of(tab, ".turn p")
    == "The change to generous water and full sun in week 11 gave it 8 + 13 spirals."
      + " A twin that was kept on the old care had 5 + 8 spirals that week."
  tab.click("See week 11")
  expect text_of(tab, "#pattern") == "5 + 8 spirals" and tab.value("Week to look at") == "11"
  expect text_of(tab, ".legend button") == "Both | 5 counterclockwise | 8 clockwise | None"
  tab.click("See week 12")
  expect text_of(tab, "#pattern") == "8 + 13 spirals"
  tab.click("Back to today")
  expect tab.value("Week to look at") == "22" and not tab.is_visible("Back to today")
}

test "README.md's first example runs as shown" {
  tab = visit()
  choose(tab, "Ladder")
  expect text_of(tab, "#pattern") == "Two ranks"
  tab.click("Full sun")
  for label in ["Irregular", "Pairs"] {
    tab.click("Next week")
    expect text_of(tab, "#pattern") == label
  }

  expect text_of(tab, ".turn h3") == "Care changed its pattern in week 24"
  expect text_of(tab, ".turn p")
    == "The change to full sun in week 23 gave it pairs."
      + " A twin that was kept on the old care had two ranks that week."
  tab.click("Week 2")
  expect text_of(tab, "#pattern") == "Two ranks"
  tab.click("Back to today")
  expect text_of(tab, "#pattern") == "Pairs"
}

test "a change that the player makes goes in the diary, with what came of it" {
  tab = visit()
  choose(tab, "Ladder")
  expect text_of(tab, ".turn h3") == "No turning point yet"

  // A change that's undone before the week passes never reaches the plant.
  tab.click("Generous")
  tab.click("Steady")
  tab.click("Full sun")
  pass_weeks(tab, 4)
  expect tab.texts(css(".diary .care")) == ["Week 23 Changed to full sun"]
  expect text_of(tab, ".turn p")
    == "The change to full sun in week 23 gave it pairs."
      + " A twin that was kept on the old care had two ranks that week."
}

test "full sun from potting day is a change in week 1, and gets the credit" {
  tab = visit()
  sow_from_packet(tab, 5)
  expect text_of(tab, ".genes dd") == "8 of 9 | 5 of 9"
  tab.click("Full sun")
  pass_weeks(tab, 3)
  tab.reload()
  choose(tab, "Olive")
  expect text_of(tab, ".turn h3") == "Care changed its pattern in week 3"
  expect text_of(tab, ".turn p")
    == "The change to full sun in week 1 gave it pairs."
      + " A twin that was kept on the old care had 1 + 2 spirals that week."
  expect tab.texts(css(".diary li")) == [
    "Week 3 Pairs, from the care begun in week 1",
    "Week 2 Irregular, from the care begun in week 1",
    "Week 1 Changed to full sun",
  ]

  arrow = tab.bounding_box(css(".care-marks .changed"))
  expect arrow.x.is_near(tab.bounding_box(css(".chapters")).x, 1.0)
}

test "care that's put back before the first week is no change" {
  tab = visit()
  sow_from_packet(tab, 5)
  tab.click("Full sun")
  tab.click("Bright")
  pass_weeks(tab, 3)
  expect text_of(tab, ".diary li") == "Week 2 1 + 2 spirals"
  expect text_of(tab, ".turn h3") == "No turning point yet"
  expect tab.count(css(".care-marks .changed")) == 0
}

test "a cutting's twin is on steady water and bright light, whatever its parent had" {
  tab = visit()
  root_youngest(tab)
  expect text_of(tab, "#origin") == "Rooted from leaf 205 of Juniper"
  tab.click("Shade")
  pass_weeks(tab, 5)
  expect tab.texts(css(".diary li")) == [
    "Week 5 4 + 5 spirals, from the care begun in week 1",
    "Week 1 Irregular",
    "Week 1 Changed to shade",
  ]

  expect text_of(tab, ".turn p")
    == "The change to shade in week 1 gave it 4 + 5 spirals."
      + " A twin that was kept on the old care had 6 + 10 spirals that week."
}

test "potting-day care is in the diary, but isn't credited against a twin too young to count" {
  tab = visit_with(Plant.from_seed(Genes { bud: 9, speed: 2 }))
  tab.click("Generous")
  pass_weeks(tab, 10)
  expect text_of(tab, ".diary li") == "Week 2 Two ranks | Week 1 Changed to generous water"
  expect text_of(tab, ".turn h3") == "No turning point yet"
}

test "a turning point in week 1 looks back to the day that the plant was potted" {
  tab = visit_with(Plant.from_seed(Genes { bud: 5, speed: 9 }))
  tab.click("Generous")
  tab.click("Full sun")
  pass_weeks(tab, 1)
  expect text_of(tab, ".turn h3") == "Care changed its pattern in week 1"
  expect text_of(tab, ".turn p")
    == "The change to generous water and full sun in week 1 made it irregular."
      + " A twin that was kept on the old care had two ranks that week."
  tab.click("See week 0")
  expect text_of(tab, "#leaf-count") == "Week 0, 2 leaves so far"
  expect text_of(tab, ".leaf-card h3") == "Leaf 2, from week 0"
  expect tab.is_visible("Looking back at week 0") and tab.value("Week to look at") == "0"
  tab.click("Back to today")
  expect text_of(tab, "#pattern") == "Irregular" and tab.value("Week to look at") == "1"

  // The slider's next step from week 0 is week 1.
  tab.click("See week 0")
  tab.press_in("Week to look at", "right")
  expect text_of(tab, "#leaf-count").starts_with("Week 1,")
}

test "an old save keeps the credits that it has, and its next week credits potting day" {
  tab = visit()
  open_save(tab, save_before_potting_credit)
  expect text_of(tab, ".pot strong") == "Pebble" and tab.value("Week to look at") == "5"
  expect text_of(tab, ".turn h3") == "No turning point yet"
  pass_weeks(tab, 1)
  expect tab.texts(css(".diary li")).filter(line => line.contains("from the care"))
    == ["Week 6 3 + 5 spirals, from the care begun in week 1"]
  expect text_of(tab, ".turn p")
    == "The change to full sun in week 1 gave it 3 + 5 spirals."
      + " A twin that was kept on the old care had 2 + 3 spirals that week."
}

test "an irregular week is labeled irregular, and has no families to trace" {
  tab = visit()
  tab.click("8 clockwise")
  tab.type("Week to look at", "6")
  expect text_of(tab, "#pattern") == "Irregular"
  expect text_of(tab, ".legend button") == "Neighbors | None"
  expect text_of(tab, ".legend [aria-pressed=true]") == "Neighbors"
}

test "looking back pauses the weeks, and a new week or another plant returns to today" {
  tab = still_visit()
  tab.click("Let it grow")
  tab.click("Week 7")
  wait(3s)
  expect tab.is_visible("Looking back at week 7") and tab.is_visible("Let it grow")
  tab.click("Next week")
  expect tab.value("Week to look at") == "24"
  tab.click("Week 7")
  choose(tab, "Clover")
  expect tab.value("Week to look at") == "24"
}

test "the timeline's chapters and its arrow are where the diary says" {
  tab = visit()
  expect text_of(tab, ".diary button")
    == "Week 12 | Week 11 | Week 7 | Week 6 | Week 4 | Week 2 | Week 1"
  track = tab.bounding_box(css(".chapters"))

  // Week 11 starts 10 weeks into 22, and week 12 starts halfway.
  arrow = tab.bounding_box(css(".care-marks .changed"))
  latest = tab.bounding_box(css(".chapters span", text: "8+13"))
  expect arrow.x.is_near(track.x + track.width * 10.0 / 22.0, 1.0)
  expect latest.x.is_near(track.x + track.width / 2.0, 1.0)
}

test "looking back shows the plant as small as it was" {
  tab = visit()
  size = tab.bounding_box(css("#leaves")).width
  expect tab.color_at(css("#leaves"), 0.5 * size, 0.8 * size).a == 255
  tab.click("Week 2")
  expect tab.color_at(css("#leaves"), 0.5 * size, 0.8 * size).a == 0
}
