import test_tabs { BrowserTab, TestColor, css, wait }
import ../visits { choose, text_of, visit }

with test_tabs

// Goes once round the middle of the picture, and counts the lines of one color that it crosses.
fn lines_crossed(tab: BrowserTab, is_line: fn(TestColor) -> Bool) -> Int {
  half = tab.bounding_box(css("#lines")).width / 2.0
  hits = List.filled_by(360, degrees => {
    angle = F64(degrees).to_radians()
    is_line(
      tab.color_at(
        css("#lines"),
        half * (1.0 + 0.4 * angle.cos()),
        half * (1.0 + 0.4 * angle.sin()),
      )
    )
  })

  var crossed = 0
  for degrees, is_hit in hits {
    if is_hit and not hits[(degrees + 1) % 360] { crossed += 1 }
  }

  crossed
}

fn is_gold(color: TestColor) -> Bool { color.r > 200 and color.g > 160 and color.b < 110 }
fn is_painted(color: TestColor) -> Bool { color.a > 60 }

test "the picture has as many spirals as the label says" {
  set_time_limit(120s)
  tab = visit()
  wait(2s)
  expect text_of(tab, "#pattern") == "8 + 13 spirals"
  expect text_of(tab, ".legend button") == "Both | 8 clockwise | 13 counterclockwise | None"
  expect text_of(tab, "#kind") == "Fibonacci, uncommon"
  expect lines_crossed(tab, is_gold) == 8
  tab.click("13 counterclockwise")
  wait(2s)
  expect lines_crossed(tab, is_painted) == 13
  tab.click("None")
  wait(2s)
  expect lines_crossed(tab, is_painted) == 0
}

test "tapping another plant traces that one, from the start" {
  set_time_limit(120s)
  tab = visit()
  tab.click("None")
  choose(tab, "Button")
  wait(2s)
  expect text_of(tab, "#pattern") == "Pairs"
  expect text_of(tab, ".legend [aria-pressed=true]") == "4 ranks"
  expect lines_crossed(tab, is_painted) == 4
}
