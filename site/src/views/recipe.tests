import test_tabs { BrowserTab, css }
import ../visits {
  choose, generation, give_away, grow_again, names, open_recipe, pass_weeks, recipe_lines,
  root_youngest, saved_garden, sow_from_packet, still_visit, text_of,
}

with test_tabs

fn care(tab: BrowserTab) -> Text { text_of(tab, ".segmented [aria-pressed=true], #following") }

test "a plant follows its own copy of a recipe through a reload, and then stays on the last care" {
  set_time_limit(120s)
  tab = still_visit()
  tab.click("Sparse")
  grow_again(tab, "8 + 13 spirals")
  expect tab.count(css("dialog")) == 0 and tab.value("Name") == "Olive"
  expect text_of(tab, "#origin") == "Grown again from Juniper's recipe"
  expect care(tab) == "Steady | Bright | Following a recipe to week 22."
  pass_weeks(tab, 5)
  tab.reload()
  choose(tab, "Olive")
  pass_weeks(tab, 16)
  expect care(tab) == "Generous | Full sun | Following a recipe to week 22."
  pass_weeks(tab, 1)
  expect care(tab) == "Generous | Full sun"
  expect tab.texts(css(".diary li"))[..2] == [
    "Week 12 8 + 13 spirals, from the care begun in week 11",
    "Week 11 Changed to generous water and full sun",
  ]
  pots = saved_garden(tab)?.pots() else panic("nothing was saved")
  expect pots[4].plant.stem.leaves == pots[0].plant.stem.leaves[..297] and pots[0].rooted == []
  pass_weeks(tab, 1)
  expect text_of(tab, "#leaf-count") == "Week 23, 311 leaves so far"
  expect care(tab) == "Generous | Full sun"
  open_recipe(tab, "8 + 13 spirals")
  expect text_of(tab, "#holder") == "Juniper held it for 34 weeks."
  expect recipe_lines(tab)[6..] == ["Sparse water and full sun in weeks 23 to 45"]
}

test "different care ends the following for good, and the same care doesn't" {
  set_time_limit(120s)
  tab = still_visit()
  grow_again(tab, "8 + 13 spirals")
  pass_weeks(tab, 10)
  expect care(tab) == "Generous | Full sun | Following a recipe to week 22."
  tab.click("Generous")
  expect care(tab) == "Generous | Full sun | Following a recipe to week 22."
  for light in ["Bright", "Full sun", "Bright"] {
    tab.click(light)
    expect care(tab) == "Generous | {light}"
  }

  pass_weeks(tab, 12)
  expect text_of(tab, "#pattern, .turn h3") == "5 + 8 spirals | No turning point yet"
  open_recipe(tab, "5 + 8 spirals")
  expect text_of(tab, "#holder") == "Olive held it for 16 weeks."
  expect recipe_lines(tab)[5..] == ["Generous water and bright light in weeks 11 to 22"]
}

test "an oddity is grown again from a cutting that has gone, but not on a full sill" {
  set_time_limit(120s)
  tab = still_visit()
  root_youngest(tab)
  tab.click("Shade")
  pass_weeks(tab, 7)
  for _ in 0..2 { give_away(tab) }
  grow_again(tab, "4 + 5 spirals")
  expect names(tab) == "Thimble | Clover | Button | Ladder"
  expect care(tab) == "Steady | Shade | Following a recipe to week 7."
  pass_weeks(tab, 7)
  expect text_of(tab, "#leaf-count") == "Week 7, 97 leaves so far"
  expect text_of(tab, ".turn h3") == "Care changed its pattern in week 5"
  expect text_of(tab, ".turn p")
    == "The change to shade in week 1 gave it 4 + 5 spirals."
      + " A twin that was kept on the old care had 6 + 10 spirals that week."
  tab.click("Family")
  expect [0, 1, 2, 3].map(back => generation(tab, back).join(" | ")) == [
    "Thimble 4 + 5 spirals Bud 2, speed 9 Grown from a recipe",
    "Olive 4 + 5 spirals Bud 2, speed 9 A cutting of leaf 205 Given away",
    "Juniper 8 + 13 spirals Bud 2, speed 9 A gift from a neighbor Given away",
    "",
  ]
  tab.click("Close")
  for pot in 5..=8 { sow_from_packet(tab, pot) }
  open_recipe(tab, "4 + 5 spirals")
  expect text_of(tab, "#holder") == "Olive held it for 3 weeks."
    and tab.is_disabled("Grow it again")
  expect text_of(tab, "#grow-hint") == "The sill is full. Give a plant away to make room."
}
