import test_tabs { css }
import ../genes { Genes }
import ../offers
import ../starters { first_garden }
import ../visits {
  choose, give_away, names, pass_weeks, root_youngest, sow_from_packet, step_to, still_visit,
  text_of, visit,
}

with test_tabs

test "the seed that's chosen from a cross is the one that's sown" {
  tab = visit()
  tab.click("Cross with another")
  expect text_of(tab, ".partners strong") == "Clover | Button | Ladder"
  with_clover = tab.texts(css(".seeds dd"))

  // Juniper's speed is 9 and Clover's is 7.
  expect [1, 3, 5].all(i => with_clover[i] is "6 of 9" | "7 of 9" | "8 of 9" | "9 of 9")
  tab.click(css(".partners strong", text: "Button"))
  with_button = tab.texts(css(".seeds dd"))
  expect with_button != with_clover
  tab.click("Sow seed 2")
  expect tab.texts(css(".genes dd")) == with_button[2..4]
  expect text_of(tab, "#origin") == "A seedling of Juniper and Button"
  expect text_of(tab, "#leaf-count") == "Week 0, 2 leaves so far"
  expect text_of(tab, "#pattern") == "Too young to count"
}

fn as_shown(seeds: [Genes]) -> Text {
  seeds.map(seed => "{seed.bud} of 9 | {seed.speed} of 9").join(" | ")
}

test "the page offers the pod of the two plants that it names, and the shop's own packet" {
  (tab, garden) = (visit(), first_garden())
  choose(tab, "Clover")
  tab.click("Cross with another")
  tab.click(css(".partners strong", text: "Ladder"))
  (clover, ladder) = (garden.pots()[1], garden.pots()[3])
  expect text_of(tab, ".seeds dd") == as_shown(offers.seed_pod(garden, clover, ladder))
  tab.click("Cancel")
  tab.click("Sow a seed in pot 5")
  expect text_of(tab, ".seeds dd") == as_shown(offers.packet(garden))
}

// Juniper's tip is at 48,820, and leaf 205, at 45,324, is the newest that's seven buds of 496 below
// it.
test "a fallen leaf becomes a cutting with the same genes, and the next is another leaf" {
  tab = visit()
  root_youngest(tab)
  expect text_of(tab, "#origin") == "Rooted from leaf 205 of Juniper"
  expect text_of(tab, ".genes dd") == "2 of 9 | 9 of 9"
  expect text_of(tab, "#leaf-count") == "Week 0, 1 leaf so far"
  expect tab.is_disabled("Root a fallen leaf")
  choose(tab, "Juniper")
  expect text_of(tab, "#leaf-count") == "Week 22, 297 leaves so far"
  root_youngest(tab)
  expect text_of(tab, "#origin") == "Rooted from leaf 204 of Juniper"
  choose(tab, "Clover")
  root_youngest(tab)
  expect text_of(tab, "#origin").ends_with(" of Clover")
  expect text_of(tab, ".genes dd") == "5 of 9 | 7 of 9"
}

test "canceling sows nothing, and the same seeds are there until the next week" {
  tab = visit()
  tab.click("Let it grow")
  tab.click("Sow a seed in pot 7")
  offered = text_of(tab, ".seeds dd")
  tab.press("escape")
  tab.click("Sow a seed in pot 7")
  expect text_of(tab, ".seeds dd") == offered
  tab.click("Cancel")
  expect names(tab) == "Juniper | Clover | Button | Ladder" and tab.is_visible("Let it grow")
  tab.click("Next week")
  tab.click("Sow a seed in pot 7")
  expect text_of(tab, ".seeds dd") != offered
}

test "a seedling grows in the pot that was tapped, and can be crossed at six weeks" {
  tab = still_visit()
  sow_from_packet(tab, 7)
  expect text_of(tab, ".sill li:nth-child(7) strong") == "Olive"
  pass_weeks(tab, 5)
  expect tab.is_disabled("Cross with another")
  expect text_of(tab, "#breeding-hint") == "It can be bred when it's 6 weeks old."
  pass_weeks(tab, 1)
  expect not tab.is_disabled("Cross with another")
}

test "a full sill says so, even if another tab filled it while a seed was being chosen" {
  (tab, other) = (visit(), visit())
  tab.click("Cross with another")
  for pot in 5..=8 { sow_from_packet(other, pot) }
  full = names(other)
  tab.click("Sow seed 1")
  expect names(tab) == full and tab.is_disabled("Cross with another")
  expect tab.has_text(css(".toast"), "The sill is full.")
}

test "on a full sill, the hints give a seedling's age as the reason, and the sill for a grown plant" {
  tab = still_visit()
  for pot in 5..=8 { sow_from_packet(tab, pot) }
  tab.click("Older leaf")
  expect tab.texts(css("#breeding-hint, #pinch-hint"))
    == ["It can be bred when it's 6 weeks old.", "The plant must be 6 weeks old."]
  choose(tab, "Juniper")
  step_to(tab, 296)
  expect tab.texts(css("#breeding-hint, #pinch-hint"))
    == List.filled(2, "The sill is full. Give a plant away to make room.")
}

test "the cross dialog says so when another tab gives the parent away" {
  (tab, other) = (visit(), visit())
  tab.click("Cross with another")
  expect tab.count(css(".seeds li")) == 3
  give_away(other)
  expect tab.is_visible("That plant has been given away.") and tab.count(css(".seeds li")) == 0
  tab.click("Cancel")
  expect tab.count(css(".seed-dialog")) == 0 and names(tab) == "Clover | Button | Ladder"
}

test "whichever plants go, in any order, the cross dialog has seeds or says why not" {
  set_time_limit(120s)
  (tab, other) = (visit(), visit())
  tab.click("Cross with another")
  var left: List<Text> = ["Clover", "Button", "Ladder"]
  left.rotate_left(each(0, 2))
  left.insert(each(0..4), "Juniper")
  while not left.is_empty() {
    choose(other, left.remove(0))
    give_away(other)
    reason = if not left.has("Juniper") {
      "That plant has been given away."
    } else if left.size == 1 {
      "A cross needs a second plant that's 6 weeks old."
    } else {
      ""
    }

    expect text_of(tab, ".seed-dialog [role=alert]") == reason
    expect tab.count(css(".seeds li")) == if reason.is_empty() { 3 } else { 0 }
  }

  tab.press("escape")
  expect tab.count(css(".seed-dialog")) == 0
}

test "giving away asks first, and a bare sill can be sown again" {
  tab = visit()
  choose(tab, "Button")
  tab.click("Give away")
  tab.click("Keep it")
  expect names(tab) == "Juniper | Clover | Button | Ladder"
  give_away(tab)
  expect names(tab) == "Juniper | Clover | Ladder"
  for _ in 0..2 { give_away(tab) }
  expect text_of(tab, "#breeding-hint") == "A cross needs a second plant that's 6 weeks old."
  give_away(tab)
  tab.reload()
  expect tab.is_visible("The sill is bare. Tap a pot to sow a seed.")
  sow_from_packet(tab, 1)
  expect names(tab) == "Olive"
}
