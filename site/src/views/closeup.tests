import test_tabs { BrowserTab, TestColor, css, wait }
import ../care { Care }
import ../genes { Genes }
import ../growing { garden_with, weeks_of }
import ../neighbors { Hand }
import ../pattern { band_start, net }
import ../pixels {
  bloom, circle, color_on, colors_on, count_round, heart, is_painted, is_pinch_mark, white,
}
import ../plant { Plant }
import ../point { polar }
import ../rosette { Rosette }
import ../visits {
  choose, pass_weeks, root_youngest, still_visit, store_garden, text_of, visit, visit_with,
}

with test_tabs

fn lines_crossed(tab: BrowserTab, is_line: fn(TestColor) -> Bool, radius: F64 = 0.44) -> Int {
  count_round(tab, "#lines", circle(heart, radius), is_line)
}

fn is_gold(color: TestColor) -> Bool { color.r > 200 and color.g > 160 and color.b < 110 }
fn is_pink(color: TestColor) -> Bool { color.r > 200 and color.g < 130 and color.b > 130 }

test "the picture has as many spirals as the label says" {
  set_time_limit(120s)
  tab = visit()
  wait(2s)
  expect text_of(tab, "#pattern") == "8 + 13 spirals"
  expect text_of(tab, ".legend button") == "Both | 8 clockwise | 13 counterclockwise | None"
  expect text_of(tab, "#kind") == "Fibonacci, uncommon"
  expect lines_crossed(tab, is_gold) == 8
  tab.click("13 counterclockwise")
  wait(2s)
  expect lines_crossed(tab, is_painted) == 13
  tab.click("None")
  wait(2s)
  expect lines_crossed(tab, is_painted) == 0
}

test "an earlier week's picture has that week's spirals, on leaves that have since fallen" {
  set_time_limit(120s)
  tab = visit()
  tab.click("See week 11")
  wait(2s)
  expect text_of(tab, "#pattern") == "5 + 8 spirals"
  expect lines_crossed(tab, is_gold) == 5
}

test "tapping another plant traces that one, from the start" {
  set_time_limit(120s)
  tab = visit()
  tab.click("None")
  choose(tab, "Button")
  wait(2s)
  expect text_of(tab, "#pattern") == "Pairs"
  expect text_of(tab, ".legend [aria-pressed=true]") == "4 ranks"
  expect lines_crossed(tab, is_painted) == 4
}

test "Ladder's ranks aren't drawn in the colors of clockwise and counterclockwise" {
  set_time_limit(120s)
  tab = visit()
  choose(tab, "Ladder")
  wait(2s)
  expect lines_crossed(tab, is_painted) == 2
  expect lines_crossed(tab, color => is_gold(color) or is_pink(color)) == 0
}

// How many lines have the color of the dot on one of the buttons under the picture. They're
// counted at a radius where none of the spirals below passes under another.
fn lines_like_button(tab: BrowserTab, button: Int) -> Int {
  style = tab.attribute(css(".legend button:nth-child({button}) i"), "style") else ""
  lines_crossed(
    tab,
    color => style.contains("rgb({color.r}, {color.g}, {color.b})"),
    radius: 0.4895,
  )
}

test "on leaves of any color, a button's dot has the color of its own lines and no others" {
  set_time_limit(120s)
  (bud, speed, ranks) = each((9, 3, 2), (7, 2, 4), (5, 7, 0))
  tab = visit_with(Plant.from_seed(Genes { bud, speed, color: each(4, 8) }), weeks_of(22))
  wait(2s)
  expect tab.count(css(".legend i")) == if ranks > 0 { 3 } else { 2 }
  if ranks > 0 { expect lines_like_button(tab, 1) == ranks }
  expect [2, 3].map(button => lines_like_button(tab, button))
    == if ranks > 0 { [0, 0] } else { [3, 5] }
}

// These pairs keep to their ranks for just six leaves, so two of the four have only one leaf.
test "a rank with only one leaf still has a line" {
  garden = garden_with(Plant.from_seed(Genes { bud: 8, speed: 7 }), weeks_of(12))
  tab = visit()
  store_garden(tab, garden)
  wait(2s)
  expect text_of(tab, ".legend [aria-pressed=true]") == "4 ranks"
  for blade in Rosette.of(garden.pots()[0].plant, 12.0).blades.reversed()[..6] {
    expect is_painted(color_on(tab, "#lines", blade.middle()))
  }
}

// Going outward from the heart, a clockwise spiral turns as a clock's hands do.
test "the spirals that are called clockwise turn clockwise" {
  set_time_limit(120s)
  tab = visit()
  choose(tab, "Clover")
  tab.click("3 clockwise")
  wait(2s)
  inner = colors_on(tab, "#lines", circle(heart, 0.44)).find_where(is_painted) else panic("no line")
  outer = colors_on(tab, "#lines", circle(heart, 0.473)).map(is_painted)
  expect any step in 10..45 { outer[(inner + step) % 360] }
  expect every step in 10..45 { not outer[(inner - step).floor_mod(360)] }
}

test "a seedling's picture catches up with its weeks" {
  tab = visit()
  root_youngest(tab)
  size = tab.bounding_box(css("#leaves")).width
  expect not is_painted(tab.color_at(css("#leaves"), 0.5 * size, 0.68 * size))
  pass_weeks(tab, 6)
  expect is_painted(tab.color_at(css("#leaves"), 0.5 * size, 0.68 * size))
}

// This seedling's leaves stand in one narrow row, from top to bottom.
test "an irregular seedling has no rings round it" {
  set_time_limit(120s)
  tab = visit_with(Plant.from_seed(Genes { bud: 5, speed: 9 }))
  tab.click("Generous")
  tab.click("Full sun")
  pass_weeks(tab, 1)
  expect text_of(tab, "#pattern") == "Irregular"
  beside = List.filled_by(100, i => Point { x: 0.11 + 0.0044 * F64(i), y: 0.0 })
  expect colors_on(tab, "#lines", beside).count(is_painted) == 0
}

test "an irregular plant shows through its links, which run straight from leaf to leaf" {
  set_time_limit(120s)
  (bud, speed) = each((2, 9), (3, 2), (4, 7), (5, 4), (6, 5), (1, 6))
  var plant = Plant.from_seed(Genes { bud, speed })
  while plant.pattern() != :irregular and not plant.is_in_flower() { plant.grow_week(Care {}) }
  tab = visit_with(Plant.from_seed(plant.genes), weeks_of(plant.age()))
  wait(2s)
  expect text_of(tab, "#pattern") == "Irregular"
  rosette = Rosette.of(plant, F64(plant.age()))

  // The spots are spread evenly over the circle that the leaves reach.
  spots = List.filled_by(400, i => {
    polar(137.5 * F64(i), rosette.blades[0].length * (F64(i) / 400.0).sqrt())
  })

  on_lines = colors_on(tab, "#lines", spots).count(is_painted)
  on_leaves = colors_on(tab, "#leaves", spots).count(color => color.a == 255)
  expect 3 * on_lines < on_leaves

  counted = net(plant.stem.leaves, band_start(plant.stem.leaves, :plain), :plain)
  for link in Hand.all.flat_map(hand => counted.family(hand).links) {
    [from, to] = [link.from, link.to].filter_map(leaf => rosette.blade(leaf)?.middle())
      else panic("a counted leaf has fallen")
    for end in [from, to] { expect color_on(tab, "#lines", end).a == 255 }

    // A link that has the heart in its way may bow round it.
    midway = Point { x: (from.x + to.x) / 2.0, y: (from.y + to.y) / 2.0 }
    if link.degrees <= 90 { expect is_painted(color_on(tab, "#lines", midway)) }
  }
}

// What's painted on a layer, at spots that are spread evenly over it.
fn sampled(tab: BrowserTab, layer: Str) -> List<TestColor> {
  colors_on(tab, layer, List.filled_by(300, spot))
}

fn spot(i: Int) -> Point { polar(137.5 * F64(i), F64(i) / 300.0) }

test "with every leaf pinched off, stubs are drawn, and the lines are as they were but for marks" {
  set_time_limit(120s)
  (weeks, lines) = each((12, "Both"), (12, "5 counterclockwise"), (6, "Neighbors"))
  var garden = garden_with(Plant.from_seed(Genes { bud: 2, speed: 9 }), weeks_of(weeks))
  tab = visit()
  store_garden(tab, garden)
  tab.click(lines)
  wait(2s)
  traced = sampled(tab, "#lines")
  pot = css(".sill li:first-child canvas")
  size = tab.bounding_box(pot).width
  expect traced.any(is_painted) and sampled(tab, "#leaves").any(is_painted)
  expect tab.color_at(pot, 0.28 * size, 0.32 * size).a == 255
  blades = Rosette.of(garden.pots()[0].plant, F64(weeks)).blades
  met = blades.map(blade => blade.middle()).filter(at => color_on(tab, "#lines", at).a == 255)
  expect met.size >= 12

  for leaf in 0..garden.pots()[0].plant.stem.leaves.size {
    garden.give_away(garden.pinch_leaf(1, leaf) else continue)
  }

  store_garden(tab, garden)

  // Each leaf that a line met has a mark. One that has a spiral's number has the mark below that.
  var marks = List<Point>()
  for at in met {
    places = [at, at + polar(180.0, 0.065)]
    mark = places.first_where(place => is_pinch_mark(color_on(tab, "#lines", place)))
    marks.push(mark else panic("a leaf has no mark"))
  }

  for i, color in sampled(tab, "#lines") {
    expect color == traced[i] or marks.any(mark => (mark - spot(i)).distance() < 0.04)
  }

  stubs = sampled(tab, "#leaves")
  expect stubs[..100].all(is_painted) and not stubs[170..].any(is_painted)
  expect tab.color_at(pot, 0.5 * size, 0.4 * size).a == 255
  expect tab.color_at(pot, 0.28 * size, 0.32 * size).a == 0
}

test "a count that holds only at the heart has its numbers in a ring round it, on any screen" {
  set_time_limit(120s)
  sunny = weeks_of(41, care: Care { light: :full_sun })
  garden = garden_with(Plant.from_seed(Genes { bud: 1, speed: 2 }), sunny)
  tab = visit()
  tab.resize(each(1366, 390), 900)
  store_garden(tab, garden)
  expect text_of(tab, "#pattern, #leaf-count") == "10 + 15 spirals | Week 41, 194 leaves so far"

  // These circles pass through the discs, just outside their digits.
  for (button, count, radius) in [("10 counterclockwise", 10, 0.337), ("15 clockwise", 15, 0.487)] {
    tab.click(button)
    wait(2s)
    expect count_round(tab, "#lines", circle(heart, radius), color => color == white) == count
  }
}

fn is_petal(color: TestColor) -> Bool {
  is_stalk = [Int(color.r) - 217, Int(color.g) - 129, Int(color.b) - 138].all(off => off.abs() < 6)
  is_painted(color) and not is_stalk
}

// Goes round the close-up's largest flower, near the tips of its petals.
fn petals_crossed(tab: BrowserTab) -> Int {
  count_round(tab, "#leaves", circle(bloom, 0.19, steps: 120), is_petal)
}

test "each plant has its own flower in week 52, and its spirals can still be counted" {
  set_time_limit(180s)
  tab = still_visit()
  pass_weeks(tab, 29)
  expect petals_crossed(tab) == 0
  pass_weeks(tab, 1)
  expect tab.name_of(css("#leaves")) == "Juniper from above: 8 + 13 spirals, in flower"
  expect lines_crossed(tab, is_gold) == 8
  tab.click("13 counterclockwise")
  wait(2s)
  expect lines_crossed(tab, is_painted) == 13
  tab.type("Week to look at", "51")
  expect petals_crossed(tab) == 0
  tab.click("Back to today")

  var close_up = List<TestColor>(), on_sill = List<TestColor>()
  for (name, petals) in [("Juniper", 11), ("Clover", 8), ("Button", 6), ("Ladder", 4)] {
    choose(tab, name)
    expect petals_crossed(tab) == petals
    close_up.push(color_on(tab, "#leaves", Point { ..bloom, y: bloom.y - 0.12 }))
    pot = css(".pot[aria-pressed=true] canvas")
    size = tab.bounding_box(pot).width
    on_sill.push(tab.color_at(pot, 0.83 * size, 0.05 * size))
  }

  for colors in [close_up, on_sill] {
    for i, color in colors {
      expect color.a == 255 and colors[..i].all(other => contrast(color, other) > 60)
    }
  }
}

fn contrast(a: TestColor, b: TestColor) -> Int {
  (Int(a.r) - b.r).abs() + (Int(a.g) - b.g).abs() + (Int(a.b) - b.b).abs()
}
