import test_tabs { css, wait }
import ../garden { Garden }
import ../genes { Genes }
import ../old_saves { save_before_recipes }
import ../visits {
  choose, generation, give_away, open_save, pass_weeks, root_leaf, root_youngest, sow_from_packet,
  still_visit, store_garden, text_of, visit, visit_by_phone,
}

with test_tabs

test "a tree keeps its parents through renaming, giving away and a reload" {
  set_time_limit(120s)
  tab = still_visit()
  tab.click("Cross with another")
  tab.click(css(".partners strong", text: "Button"))
  tab.click("Sow seed 1")
  pass_weeks(tab, 12)
  root_leaf(tab, 55)
  choose(tab, "Juniper")
  tab.type("Name", "Gran")
  give_away(tab)
  choose(tab, "Clover")
  tab.type("Name", "Juniper")
  choose(tab, "Olive")
  give_away(tab)
  tab.reload()
  choose(tab, "Thimble")
  tab.click("Family")
  expect generation(tab, 0) == ["Thimble Too young to count Bud 2, speed 8 A cutting of leaf 55"]
  expect generation(tab, 1)
    == ["Olive 5 + 8 spirals Bud 2, speed 8 A seedling of a cross Given away"]
  expect generation(tab, 2) == [
    "Gran 8 + 13 spirals Bud 2, speed 9 A gift from a neighbor Given away",
    "Button Pairs Bud 7, speed 2 A gift from a neighbor",
  ]
  expect not tab.has_text(css(".family"), "Juniper")
  expect text_of(tab, ".tree button strong") == "Thimble | Button"
  tab.click(css(".tree strong", text: "Button"))
  expect tab.count(css(".family")) == 0 and tab.value("Name") == "Button"
}

test "an ancestor shows as it is today until it's given away, and then as it left" {
  set_time_limit(120s)
  (tab, other) = (visit(), visit())
  choose(tab, "Ladder")
  root_youngest(tab)
  tab.click("Family")

  // Ladder's two ranks lie across its picture, and pairs fill out the rest.
  picture = css(".parents canvas")
  expect tab.color_at(picture, 30.0, 18.0).a == 0
  choose(other, "Ladder")
  other.click("Full sun")
  other.type("Name", "Rung")
  pass_weeks(other, 5)
  expect generation(tab, 1) == ["Rung Pairs Bud 9, speed 3 A gift from a neighbor"]
  today = tab.color_at(picture, 30.0, 18.0)
  give_away(other)
  pass_weeks(other, 2)
  expect generation(tab, 1) == ["Rung Pairs Bud 9, speed 3 A gift from a neighbor Given away"]
  expect today.a == 255 and tab.color_at(picture, 30.0, 18.0) == today
  choose(other, "Olive")
  give_away(other)
  expect text_of(tab, ".family [role=alert]") == "That plant has been given away."
}

test "a shop's seed and an old save's seedling say where they came from, and have no parents" {
  tab = visit()
  save = save_before_recipes.replace("A gift from a neighbor", "A seedling of Clover and Button")
  open_save(tab, save)
  tab.click("Family")
  expect text_of(tab, ".tree .source") == "A seedling of Clover and Button"
  tab.click("Close")
  sow_from_packet(tab, 5)
  tab.click("Family")
  expect text_of(tab, ".tree .source") == "From a shop's packet"
}

// Five generations of two, each from a cross of the two before. Only the last four plants are kept.
fn inbred_garden() -> Garden {
  var garden = Garden()
  for id in 1..=10 {
    mother = (id - 1) / 2 * 2 - 1
    genes = Genes { bud: 4 + id % 6, speed: 6, color: 1 + id % 9 }
    expect garden.sow(genes, "", if id <= 2 { :nobody } else { :cross(mother, mother + 1) }) == id
    garden.rename(id, "{"W".repeat(16)}{id}")
    for _ in 0..6 { garden.pass_week() }
    garden.give_away(id - 4)
  }

  garden
}

test "a full tree stops at the great-grandparents, has an ancestor on both sides, and fits" {
  tab = visit_by_phone()
  store_garden(tab, inbred_garden())
  choose(tab, "{"W".repeat(16)}10")
  tab.tap("Family")
  expect tab.texts(css(".tree strong")).join(" ").replace("W", "")
    == "10 7 5 3 4 6 3 4 8 5 3 4 6 3 4"
  for width in [390, 1087, 1088] {
    tab.resize(width, 800)
    wait(1s)
    expect not tab.overflows_horizontally(css(".family"))
    for box in tab.bounding_boxes(css(".family, .relative, .facts")) {
      expect box.x >= 0.0 and box.x + box.width <= F64(width)
    }
  }
}
