import test_tabs { BrowserTab, css }
import ./old_saves { save_before_stubs }
import ./starters
import ./words
import ./visits {
  grow_again, names, open_save, root_youngest, saved_garden, sow_from_packet, still_visit,
  store_garden, text_of,
}

with test_tabs

// Every kind of change that the page can make.
type Press = next_week | water | light | rename | part_with | sow | cross | root | pinch | regrow

fn make(tab: BrowserTab, press: Press) {
  visits.choose(tab, "Clover")
  match press {
    :next_week => tab.click("Next week")
    :water => tab.click("Sparse")
    :light => tab.click("Shade")
    :rename => {
      visits.choose(tab, "Button")
      tab.press_in("Name", "x")
    }
    :sow => sow_from_packet(tab, 8)
    :cross => {
      tab.click("Cross with another")
      tab.click("Sow seed 1")
    }
    :root => root_youngest(tab)
    :pinch => {
      tab.click("Older leaf")
      tab.click("Pinch it off and root it")
    }
    :regrow => grow_again(tab, "Pairs")
    :part_with => {
      visits.choose(tab, "Ladder")
      visits.give_away(tab)
    }
  }
}

fn garden_shown(tab: BrowserTab) -> Text {
  visits.choose(tab, "Clover")
  text_of(tab, ".pot, #leaf-count, .segmented [aria-pressed=true]")
}

fn local_texts(tab: BrowserTab) -> Map<Text, Text?> {
  Map.of(tab.stored_keys(:local), key => (key, tab.stored(:local, key)))
}

// A browser that's killed comes back with its local storage as it was at some earlier time.
fn kill_and_reopen(tab: BrowserTab, written: Map<Text, Text?>) {
  for key in tab.stored_keys(:local) {
    tab.store(:local, key, written.get(key) else none, is_heard: false)
  }

  tab.reload()
}

test "any change outlasts a kill, whether or not the browser had written out the one before" {
  set_time_limit(180s)
  has_written_last = each(false, true)
  tab = still_visit()
  for press in Press.all {
    written = if has_written_last { local_texts(tab) } else { Map<Text, Text?>() }
    before = garden_shown(tab)
    make(tab, press)
    shown = garden_shown(tab)
    expect shown != before
    kill_and_reopen(tab, written)
    expect garden_shown(tab) == shown and tab.count(css(".alert, .toast[data-kind=error]")) == 0
  }
}

test "what an older version of the page has saved since the last copy isn't undone" {
  set_time_limit(120s)
  tab = still_visit()
  tab.click("Next week")
  open_save(tab, save_before_stubs)
  tab.click("Next week")
  kill_and_reopen(tab, Map())
  expect names(tab) == "Juniper | Clover | Button | Ladder | Olive | Thimble"
  expect text_of(tab, "#leaf-count") == "Week 23, 311 leaves so far"
}

test "a change comes back if a window overwrites it as it closes" {
  set_time_limit(120s)
  tab = still_visit()
  tab.click("Shade")
  stale = local_texts(tab)
  tab.click("Next week")
  for key, text in stale { tab.store(:local, key, text) }
  expect text_of(tab, "#leaf-count").starts_with("Week 23,")
}

test "with storage full, the page says so and plays on, and saves it all once there's room" {
  set_time_limit(120s)
  tab = still_visit()
  tab.click("Shade")
  tab.set_storage_full(true)
  for _ in 0..2 { tab.click("Next week") }
  expect tab.screen().contains("Your changes couldn't be saved on this device.")
  expect text_of(tab, "#leaf-count").starts_with("Week 24,")
  tab.set_storage_full(false)
  tab.click("Next week")
  tab.reload()
  expect text_of(tab, "#leaf-count").starts_with("Week 25,")
}

// The other window's change is in the save, but this one hasn't heard of it yet.
test "a press that another window's change has just ruled out is refused, with the reason" {
  set_time_limit(120s)
  (press, reason) = each(
    (Press.water, words.reason(:plant_has_gone)),
    (Press.rename, words.reason(:plant_has_gone)),
    (Press.cross, words.reason(:plant_has_gone)),
    (Press.root, words.reason(:plant_has_gone)),
    (Press.pinch, "Leaf 218 has just fallen or been rooted."),
    (Press.regrow, words.reason(:sill_is_full)),
  )
  tab = still_visit()
  var other = starters.first_garden()
  match press {
    :pinch => for _ in 0..12 { other.pass_week() }
    :regrow => for _ in 0..4 { _ = other.grow_again(:spirals(2, 2)) }
    else => for id in [2, 3] { other.give_away(id) }
  }

  store_garden(tab, other, is_heard: false)
  make(tab, press)
  expect text_of(tab, ".toast[data-kind=warning]").starts_with("That couldn't be done. {reason}")
  expect saved_garden(tab) == other
}
