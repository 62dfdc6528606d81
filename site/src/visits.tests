// Steps that the page tests share.
import json
import test_tabs { BrowserTab, css, open_blank_tab, wait }
import ./care { Care }
import ./garden { Garden }
import ./growing { garden_with }
import ./plant { Plant }
import ./rosette { Blade, Rosette }
import ./starters

// Few frames keep the tests quick, since each one paints the canvases.
pub fn visit() -> BrowserTab {
  tab = open_blank_tab()
  tab.resize(1366, 900)
  tab.set_frame_rate(4)
  tab.visit("/")
  tab
}

// Nothing is animated, so each picture is whole as soon as it's drawn.
pub fn still_visit() -> BrowserTab {
  tab = visit()
  tab.set_reduced_motion(true)
  tab
}

// A touch screen gets larger buttons and type than a narrow window does.
pub fn visit_by_phone() -> BrowserTab {
  tab = open_blank_tab()
  tab.add_touch_screen()
  tab.resize(390, 800)
  tab.set_frame_rate(4)
  tab.visit("/")
  tab
}

// A visit to a sill that has just this plant, once it has had this routine.
pub fn visit_with(take plant: Plant, routine: [Care] = []) -> BrowserTab {
  tab = visit()
  store_garden(tab, garden_with(plant, routine))
  tab
}

// The page takes this for another window's change, unless it isn't heard.
pub fn store_garden(tab: BrowserTab, garden: Garden, is_heard: Bool = true) {
  tab.store(:local, "windowsill", json.encode(garden), is_heard: is_heard)
}

// Opens the page afresh, with this text as its save.
pub fn open_save(tab: BrowserTab, save: Str) {
  tab.store(:local, "windowsill", save)
  tab.reload()
}

// There's none until the first change.
pub fn saved_garden(tab: BrowserTab) -> Garden? {
  save = try tab.stored(:local, "windowsill")
  json.try_decode<Garden>(save) else panic("the save can't be read")
}

pub fn open_almanac(tab: BrowserTab) { tab.click(css(".controls button:first-of-type")) }

pub fn open_recipe(tab: BrowserTab, label: Str) {
  open_almanac(tab)
  tab.click("Recipe for {label}")
}

pub fn grow_again(tab: BrowserTab, label: Str) {
  open_recipe(tab, label)
  tab.click("Grow it again")
}

// Each plant in one generation of the open family tree, where the parents are 1.
pub fn generation(tab: BrowserTab, back: Size) -> List<Text> {
  tab.texts(css(".tree > li{" > ul > li".repeat(back)} > .relative"))
}

// All that an open recipe says about its plant.
pub fn recipe_lines(tab: BrowserTab) -> List<Text> {
  tab.texts(css("#holder, .recipe dd, #start, .recipe li"))
}

pub fn choose(tab: BrowserTab, name: Str) { tab.click(css(".pot strong", text: name)) }

// Roots the leaf that the dialog starts at.
pub fn root_youngest(tab: BrowserTab) {
  tab.click("Root a fallen leaf")
  tab.click("Root this leaf")
}

// A `leaf_number` counts from 1, as the page does.
pub fn fallen_leaf(leaf_number: Int) -> Text {
  css(".tray input[aria-label^='Leaf {leaf_number},']")
}

pub fn root_leaf(tab: BrowserTab, leaf_number: Int) {
  tab.click("Root a fallen leaf")
  tab.click(fallen_leaf(leaf_number))
  tab.click("Root this leaf")
}

// `x` and `y` are fractions of the picture's size.
pub fn tap_picture(tab: BrowserTab, x: F64, y: F64) {
  size = tab.bounding_box(css(".layers")).width
  tab.point_at(css(".layers"), x * size, y * size)
  tab.pointer_down()
  tab.pointer_up()
}

pub fn card_number(tab: BrowserTab) -> Int {
  text_of(tab, ".leaf-card h3").cut(',').0.strip_prefix("Leaf ")?.to_int() else panic("no number")
}

// Where a leaf of the chosen plant would be in the week that's shown, if it had never been pinched.
pub fn blade_of(tab: BrowserTab, leaf_number: Int) -> Blade {
  garden = saved_garden(tab) else starters.first_garden()
  name = tab.value("Name")
  pot = garden.pots().first_where(pot => pot.name == name) else panic("no plant is chosen")
  week = tab.value("Week to look at").to_float() else panic("no week is shown")
  Rosette.of(pot.plant, week).blade(leaf_number - 1) else panic("the leaf has fallen")
}

pub fn step_to(tab: BrowserTab, leaf_number: Int) {
  steps = leaf_number - card_number(tab)
  for _ in 0..steps.abs() {
    tab.click(if steps < 0 { "Older leaf" } else { "Younger leaf" })
  }

  expect card_number(tab) == leaf_number
}

pub fn sow_from_packet(tab: BrowserTab, pot: Int) {
  tab.click("Sow a seed in pot {pot}")
  tab.click("Sow seed 1")
}

pub fn give_away(tab: BrowserTab) {
  tab.click("Give away")
  tab.click("Give it away")
}

pub fn names(tab: BrowserTab) -> Text { text_of(tab, ".pot strong") }

pub fn text_of(tab: BrowserTab, selector: Str) -> Text { tab.texts(css(selector)).join(" | ") }

pub fn pass_weeks(tab: BrowserTab, count: Int) {
  for _ in 0..count { tab.click("Next week") }

  wait(3s)
}
