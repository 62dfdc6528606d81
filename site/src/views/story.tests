import test_tabs { css, wait }
import ../visits { choose, pass_weeks, text_of, visit }

with test_tabs

test "tapping a plant shows the week when care changed its pattern, and the weeks either side" {
  tab = visit()
  expect text_of(tab, ".turn h3") == "Care changed its pattern in week 12"
  expect text_of(tab, ".turn p")
    == "The change to generous water and full sun in week 11 gave it 8 + 13 spirals."
      + " A twin that was kept on the old care had 5 + 8 spirals that week."
  tab.click("See week 11")
  expect text_of(tab, "#pattern") == "5 + 8 spirals" and tab.value("Week to look at") == "11"
  expect text_of(tab, ".legend button") == "Both | 5 counterclockwise | 8 clockwise | None"
  tab.click("See week 12")
  expect text_of(tab, "#pattern") == "8 + 13 spirals"
  tab.click("Back to today")
  expect tab.value("Week to look at") == "22" and not tab.is_visible("Back to today")
}

test "a change that the player makes goes in the diary, with what came of it" {
  tab = visit()
  choose(tab, "Ladder")
  expect text_of(tab, ".turn h3") == "No turning point yet"

  // A change that's undone before the week passes never reaches the plant.
  tab.click("Generous")
  tab.click("Steady")
  tab.click("Full sun")
  pass_weeks(tab, 4)
  expect tab.texts(css(".diary .care")) == ["Week 23 Changed to full sun"]
  expect text_of(tab, ".turn p")
    == "The change to full sun in week 23 gave it pairs."
      + " A twin that was kept on the old care had two ranks that week."
}

test "an irregular week is labeled irregular, and has no families to trace" {
  tab = visit()
  tab.click("8 clockwise")
  tab.type("Week to look at", "6")
  expect text_of(tab, "#pattern") == "Irregular"
  expect text_of(tab, ".legend button") == "Neighbors | None"
  expect text_of(tab, ".legend [aria-pressed=true]") == "Neighbors"
}

test "looking back pauses the weeks, and a new week or another plant returns to today" {
  tab = visit()
  tab.set_reduced_motion(true)
  tab.click("Let it grow")
  tab.click("Week 7")
  wait(3s)
  expect tab.is_visible("Looking back at week 7") and tab.is_visible("Let it grow")
  tab.click("Next week")
  expect tab.value("Week to look at") == "24"
  tab.click("Week 7")
  choose(tab, "Clover")
  expect tab.value("Week to look at") == "24"
}

test "the timeline's chapters and its arrow are where the diary says" {
  tab = visit()
  expect text_of(tab, ".diary button")
    == "Week 12 | Week 11 | Week 7 | Week 6 | Week 4 | Week 2 | Week 1"
  track = tab.bounding_box(css(".chapters"))

  // Week 11 starts 10 weeks into 22, and week 12 starts halfway.
  arrow = tab.bounding_box(css(".care-marks .changed"))
  latest = tab.bounding_box(css(".chapters span", text: "8+13"))
  expect arrow.x.is_near(track.x + track.width * 10.0 / 22.0, 1.0)
  expect latest.x.is_near(track.x + track.width / 2.0, 1.0)
}

test "looking back shows the plant as small as it was" {
  tab = visit()
  size = tab.bounding_box(css("#leaves")).width
  expect tab.color_at(css("#leaves"), 0.5 * size, 0.8 * size).a == 255
  tab.click("Week 2")
  expect tab.color_at(css("#leaves"), 0.5 * size, 0.8 * size).a == 0
}
