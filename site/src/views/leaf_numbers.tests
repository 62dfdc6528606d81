// The numbers of a picked leaf and its neighbors, read back from the close-up's pixels.
import test_tabs { BrowserTab, TestColor }
import ../pixels { color_on, is_pinch_mark, white }
import ../point { Point }
import ../visits { blade_of, choose, step_to, still_visit }

with test_tabs

// A neighbor's disc and its pointer.
const gray = TestColor { r: 197, g: 211, b: 200, a: 255 }

// Looks just above and below the digits.
fn has_disc(tab: BrowserTab, at: Point, color: TestColor) -> Bool {
  [-0.035, 0.035].all(off => color_on(tab, "#lines", Point { ..at, y: at.y + off }) == color)
}

// Tries a grid of spots round a leaf, which reaches as far as its number would be moved.
fn spots_round(tab: BrowserTab, at: Point, is_wanted: fn(TestColor) -> Bool) -> List<Point> {
  grid = List.filled_by(441, i => at + Point { x: F64(i % 21 - 10), y: F64(i / 21 - 10) } * 0.02)
  grid.filter(spot => is_wanted(color_on(tab, "#lines", spot)))
}

fn is_gray(color: TestColor) -> Bool { color == gray }

test "a leaf that's the neighbor on both sides has one number, on the leaf, with no pointer" {
  set_time_limit(120s)
  (name, week, leaf_number) = each(("Ladder", 22, 119), ("Juniper", 1, 12), ("Juniper", 2, 14))
  tab = still_visit()
  choose(tab, name)
  tab.type("Week to look at", "{week}")
  tab.click("Older leaf")
  step_to(tab, leaf_number)
  (picked, older) = (blade_of(tab, leaf_number).middle(), blade_of(tab, leaf_number - 1).middle())
  expect has_disc(tab, picked, white) and has_disc(tab, older, gray)
  expect spots_round(tab, older, is_gray).all(spot => (spot - older).distance() < 0.05)
}

test "that one number makes way for a spiral's" {
  set_time_limit(120s)
  tab = still_visit()
  choose(tab, "Ladder")
  tab.click("1 clockwise")
  step_to(tab, 112)
  (picked, older) = (blade_of(tab, 112).middle(), blade_of(tab, 111).middle())
  expect has_disc(tab, picked, white) and has_disc(tab, older, white)

  // Beyond the pointer, there's no more gray than fits in one disc.
  moved = spots_round(tab, older, is_gray).filter(spot => (spot - older).distance() > 0.08)
  expect moved.size >= 4
  expect moved.all(spot => moved.all(other => (spot - other).distance() < 0.1))
}

test "a pinched neighbor's one number is on its stub, and its diamond stays on the line" {
  set_time_limit(120s)
  tab = still_visit()
  choose(tab, "Ladder")
  step_to(tab, 118)
  tab.click("Pinch it off and root it")
  choose(tab, "Ladder")
  blade = blade_of(tab, 118)
  diamond = spots_round(tab, blade.middle(), is_pinch_mark)
  expect diamond.has(blade.middle())
  step_to(tab, 119)
  expect has_disc(tab, blade.middle() * 0.5, gray)
  expect spots_round(tab, blade.middle(), is_pinch_mark) == diamond
}
