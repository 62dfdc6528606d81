import test_tabs { BrowserTab }
import ./visits { choose, give_away, grow_again, root_youngest, sow_from_packet, text_of, visit }

with test_tabs

// Every kind of change that the page can make.
type Press = next_week | water | light | rename | sow | cross | root | pinch | regrow | part_with

fn make(tab: BrowserTab, press: Press) {
  choose(tab, "Clover")
  match press {
    :next_week => tab.click("Next week")
    :water => tab.click("Sparse")
    :light => tab.click("Shade")
    :rename => {
      choose(tab, "Button")
      tab.type("Name", "Toggle")
    }
    :sow => sow_from_packet(tab, 8)
    :cross => {
      tab.click("Cross with another")
      tab.click("Sow seed 1")
    }
    :root => root_youngest(tab)
    :pinch => {
      tab.click("Older leaf")
      tab.click("Pinch it off and root it")
    }
    :regrow => grow_again(tab, "Pairs")
    :part_with => {
      choose(tab, "Ladder")
      give_away(tab)
    }
  }
}

fn garden_shown(tab: BrowserTab) -> Text {
  choose(tab, "Clover")
  text_of(tab, ".pot, #leaf-count, .segmented [aria-pressed=true]")
}

fn still_visit() -> BrowserTab {
  tab = visit()
  tab.set_reduced_motion(true)
  tab
}

fn local_texts(tab: BrowserTab) -> Map<Text, Text?> {
  Map.of(tab.stored_keys(:local), key => (key, tab.stored(:local, key)))
}

// A browser that's killed comes back with its local storage as it was at some earlier time.
fn kill_and_reopen(tab: BrowserTab, written: Map<Text, Text?>) {
  for key in tab.stored_keys(:local) {
    tab.store(:local, key, written.get(key) else none, is_heard: false)
  }

  tab.reload()
}

test "any change outlasts a kill, whether or not the browser had written out an earlier one" {
  set_time_limit(180s)
  (press, has_played) = (each(Press.all), each(false, true))
  tab = still_visit()
  if has_played { tab.click("Next week") }
  (written, before) = (local_texts(tab), garden_shown(tab))
  make(tab, press)
  shown = garden_shown(tab)
  expect shown != before
  kill_and_reopen(tab, written)
  expect garden_shown(tab) == shown
}
