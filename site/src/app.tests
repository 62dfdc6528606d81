import test_tabs { css, wait }
import ./visits { open_save, pass_weeks, root_youngest, still_visit, text_of, visit }

with test_tabs

fn shown_week(tab: test_tabs.BrowserTab) -> Text { text_of(tab, "#leaf-count").cut(',').0 }

test "a first visit has spirals, pairs and ranks on the sill" {
  tab = visit()
  expect text_of(tab, ".pot strong") == "Juniper | Clover | Button | Ladder"
  expect text_of(tab, ".pot strong + small") == "8 + 13 spirals | 3 + 5 spirals | Pairs | Two ranks"
}

test "every press of Next week counts, however quick, and the seasons turn" {
  tab = visit()
  expect shown_week(tab) == "Week 22" and text_of(tab, "#date") == "Summer, year 1"
  pass_weeks(tab, 4)
  expect shown_week(tab) == "Week 26" and text_of(tab, "#date") == "Autumn, year 1"
  tab.reload()
  expect shown_week(tab) == "Week 26"
}

test "the weeks pass by themselves until they're paused, but not in a hidden tab" {
  tab = visit()
  tab.click("Let it grow")
  wait(2500ms)
  expect shown_week(tab) == "Week 25"
  tab.hide()
  wait(20s)
  tab.show()
  tab.click("Pause")
  wait(5s)
  expect shown_week(tab) is "Week 25" | "Week 26"
}

test "growing stops when every plant has flowered" {
  set_time_limit(120s)
  tab = still_visit()
  tab.click("Let it grow")
  wait(60s)
  expect shown_week(tab) == "Week 52" and text_of(tab, "#date") == "Spring, year 2"
  expect text_of(tab, "#pattern") == "8 + 13 spirals"
  expect tab.is_disabled("Let it grow") and tab.count(css(".segmented")) == 0
}

test "two tabs tend the same garden" {
  (first, second) = (visit(), visit())
  first.click("Shade")
  second.click("Sparse")
  first.click("Next week")
  second.click("Next week")
  for tab in [first, second] {
    expect shown_week(tab) == "Week 24"
    expect text_of(tab, ".segmented [aria-pressed=true]") == "Sparse | Shade"
  }
}

test "the page fits a small phone, with Next week in reach" {
  tab = visit()
  tab.resize(each(340, 800), 700)
  expect not tab.overflows_horizontally(css("html"))
  button = tab.bounding_box("Next week")
  expect button.y + button.height <= 700.0 and not tab.overflows_horizontally(css(".controls"))
}

test "a save that can't be read gives a fresh sill, and is kept" {
  tab = visit()
  open_save(tab, `{"week": 3, "sill": []}`)
  expect text_of(tab, ".pot strong") == "Juniper | Clover | Button | Ladder"
  tab.click("Next week")
  expect tab.stored(:local, "windowsill.unread") == `{"week": 3, "sill": []}`
}

test "the page says when a save can't be read, until the fresh sill is played on" {
  tab = visit()
  root_youngest(tab)
  tab.reload()
  expect tab.count(css(".alert")) == 0
  whole = tab.stored(:local, "windowsill") else panic("nothing was saved")
  open_save(tab, whole.first_bytes(whole.size / 2))
  expect text_of(tab, ".alert").starts_with("Your saved garden couldn't be read")
  tab.click("Next week")
  expect tab.count(css(".alert")) == 0
}

test "nothing that's pressed at random breaks the page" {
  set_time_limit(120s)
  tab = still_visit()
  tab.run_random_steps(120)
}

test "on the sill, a grown plant spreads beyond its pot and a cutting doesn't" {
  tab = visit()
  root_youngest(tab)
  (grown, cutting) = (css(".sill li:nth-child(1) canvas"), css(".sill li:nth-child(5) canvas"))
  size = tab.bounding_box(grown).width
  expect tab.color_at(grown, 0.25 * size, 0.35 * size).a == 255
  expect tab.color_at(cutting, 0.25 * size, 0.35 * size).a == 0
}
