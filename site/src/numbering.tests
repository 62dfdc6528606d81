import ./care { Care }
import ./genes { Genes }
import ./growing { garden_with, grown, grown_from_seed, weeks_of }
import ./neighbors { Hand }
import ./picture { Showing }
import ./plant { Plant }
import ./pot { Pinch, Pot }
import ./starters
import ./tracing { tracing_in }

fn picture_in(pot: Pot, week: Size, showing: Showing = :everything) -> Picture {
  Picture(pot, week, F64(week), tracing_in(pot.plant, week), showing)
}

fn starter(name: Str) -> Pot {
  starters.first_garden().pots().first_where(pot => pot.name == name) else panic("no such plant")
}

fn potted(take plant: Plant) -> Pot { garden_with(plant).pots()[0] }

fn numbers_on(picture: Picture) -> List<Badge> { spiral_numbers(picture.rosette, picture) }

// A badge has a dark edge that's 0.006 wide.
fn overlap(a: Badge, b: Badge) -> Bool { (a.at - b.at).distance() < a.radius + b.radius + 0.012 }

fn expect_readable(badges: [Badge]) {
  for i, badge in badges {
    expect not badges[..i].any(other => overlap(badge, other))
    expect max(badge.at.x.abs(), badge.at.y.abs()) + badge.radius < half_width
  }
}

// The lines run inward from the targets.
fn expect_off_lines_and_pointers(moved: Badge, badges: [Badge]) {
  for other in badges {
    expect moved.at.distance() - moved.radius > other.target.distance()
    if other == moved { continue }
    for step in 0..=20 {
      on_pointer = moved.target + (moved.at - moved.target) * (F64(step) / 20.0)
      expect (on_pointer - other.at).distance() > other.radius
    }
  }
}

fn outer_ends(picture: Picture, hand: Hand) -> List<Point> {
  picture.tracing.family(hand).map(spiral => {
    spiral.links.filter_map(link => picture.rosette.blade(link.from))[0].middle()
  })
}

test "a count that holds only at the heart has each of its numbers once, and clear of the others" {
  plant = grown_from_seed(Genes { bud: 1, speed: 2 }, weeks_of(41, care: Care { light: :full_sun }))
  expect plant.stem.leaves.size == 194 and plant.pattern() == :spirals(10, 15)
  (hand, count) = each((Hand.counterclockwise, 10), (Hand.clockwise, 15))
  badges = numbers_on(picture_in(potted(plant), 41, showing: :one(hand)))
  expect badges.map(badge => badge.number) == List.filled_by(count, i => i + 1)
  expect_readable(badges)
  for badge in badges { expect_off_lines_and_pointers(badge, badges) }
}

test "Juniper's numbers are on the outer ends of its spirals" {
  hand = each(Hand.all)
  picture = picture_in(starter("Juniper"), 22, showing: :one(hand))
  expect numbers_on(picture).map(badge => badge.at) == outer_ends(picture, hand)
}

test "in any week of any life, the numbers can be read, and those that stand clear aren't moved" (
  genes: Genes,
  first: Care,
  then: Care,
) {
  pot = potted(grown_from_seed(genes, weeks_of(11, care: first) + weeks_of(13, care: then)))
  for week in 1..=24 {
    for hand in Hand.all {
      picture = picture_in(pot, week, showing: :one(hand))
      (badges, ends) = (numbers_on(picture), outer_ends(picture, hand))
      expect badges.map(badge => badge.number) == List.filled_by(ends.size, i => i + 1)
      expect_readable(badges)
      expect badges.map(badge => badge.target) == ends
      for i, end in ends {
        if ends.count(other => (other - end).distance() < 0.104) == 1 {
          expect badges[i].at == end
        } else {
          expect_off_lines_and_pointers(badges[i], badges)
        }
      }
    }
  }
}

// Says where each number is when a leaf is picked. Leaves count from 1 here, as on the page.
fn read_numbers(picture: Picture, picked: Size) -> List<Text> {
  all_numbers(picture.rosette, picture, picked - 1).map(badge => {
    blade = picture.rosette.blades.first_where(blade => blade.middle() == badge.target)
      else panic("a number is on no leaf")
    moved =
      "at {badge.at.degrees().to_fixed(0)}°, {badge.at.distance().to_fixed(3)} out, pointing to"
    "{badge.number} {if badge.at == badge.target { "on" } else { moved }} {blade.index + 1}"
  })
}

test "a leaf with two neighbors has three numbers, which only move out at a crowded heart" {
  juniper = starter("Juniper")
  expect read_numbers(picture_in(juniper, 2), 15).sorted() == ["13 on 13", "14 on 14", "15 on 15"]
  expect read_numbers(picture_in(starter("Button"), 22), 104).sorted()
    == ["101 on 101", "102 on 102", "104 on 104"]
  expect read_numbers(picture_in(juniper, 22), 297).sorted() == [
    "284 at 15°, 0.206 out, pointing to 284",
    "289 at 90°, 0.206 out, pointing to 289",
    "297 at 51°, 0.206 out, pointing to 297",
  ]
}

test "in two ranks, a leaf shows its own number and the one before, unless that leaf has fallen" {
  picture = picture_in(starter("Ladder"), 22)
  expect read_numbers(picture, 111) == ["111 on 111"]
  for leaf_number in 112..=124 {
    expect read_numbers(picture, leaf_number)
      == [leaf_number - 1, leaf_number].map(leaf => "{leaf} on {leaf}")
  }
}

test "a seedling's leaf has one number for the leaf opposite, even in an irregular week" {
  juniper = starter("Juniper")
  expect juniper.plant.weeks[1..3].map(week => week.pattern) == [:spirals(1, 1), :irregular]
  expect read_numbers(picture_in(juniper, 1), 12) == ["11 on 11", "12 on 12"]
  expect read_numbers(picture_in(juniper, 2), 14) == ["13 on 13", "14 on 14"]
}

test "a spiral's number keeps its leaf, and that leaf's own number points to it" {
  picture = picture_in(starter("Ladder"), 22, showing: :one(:clockwise))
  [spiral, older, picked] = read_numbers(picture, 112) else panic("there aren't three numbers")
  expect (spiral, picked) == ("1 on 111", "112 on 112")
  expect older.starts_with("111 at ") and older.ends_with("pointing to 111")
  expect_readable(all_numbers(picture.rosette, picture, 111))
}

type Age = Int where 0 <= it <= 52
type Step = Int where 1 <= it <= 5

// The leaves in the picture that a link of the tracing leads to from this one, and this one itself.
fn leaf_and_neighbors(picture: Picture, leaf: Size) -> List<Blade> {
  links = Hand.all.flat_map(hand => match picture.tracing {
    :tangle(tangle) => tangle.net.family(hand).links
    else => picture.tracing.family(hand).flat_map(spiral => spiral.links)
  })

  picture.rosette.blades.filter(blade => {
    blade.index == leaf or links.any(link => link.from == leaf and link.to == blade.index)
  })
}

fn expect_each_numbered_once(picture: Picture, picked: Size, spirals: [Badge]) {
  badges = all_numbers(picture.rosette, picture, picked)
  expect badges[..spirals.size] == spirals
  expect_readable(badges)
  (numbers, blades) = (badges[spirals.size..], leaf_and_neighbors(picture, picked))
  expect numbers.map(badge => badge.number).sorted() == blades.map(blade => blade.index + 1)
  for badge in numbers {
    blade = picture.rosette.blade(badge.number - 1) else panic("the leaf has fallen")
    expect badge.target == blade.middle() * if blade.is_pinched { 0.5 } else { 1.0 }
    others = numbers.filter(other => other.number != badge.number)
    obstacles = spirals + others.map(other => Badge { ..other, at: other.target })
    is_clear = not obstacles.any(other => overlap(Badge { ..badge, at: badge.target }, other))
    expect (badge.at == badge.target) == is_clear
  }
}

fn expect_every_pick_right(pot: Pot, age: Size) {
  for showing in [Showing.everything, :one(:clockwise), :one(:counterclockwise), :leaves_only] {
    picture = picture_in(pot, age, showing: showing)
    spirals = numbers_on(picture)
    for blade in picture.rosette.blades { expect_each_numbered_once(picture, blade.index, spirals) }
  }
}

test "whatever is picked and traced, each leaf has one number, which only moves to make way" (
  genes: Genes,
  is_cutting: Bool,
  first: Care,
  then: Care,
  age: Age,
  pinch_every: Step?,
) {
  set_time_limit(120s)
  start = if is_cutting { Plant.from_leaf(genes, 900) } else { Plant.from_seed(genes) }
  plant = grown(start, List.filled_by(age, i => if i < 11 { first } else { then }))
  var pot = potted(plant)
  if pinch_every is some(step) {
    for leaf in 0..pot.plant.stem.leaves.size by step { pot.pinched.push(Pinch { leaf, week: 0 }) }
  }

  expect_every_pick_right(pot, age)
}

test "a seedling's first leaf has one number, though it's on both sides of the second" {
  plant = grown_from_seed(Genes { bud: 1, speed: 2 }, weeks_of(2, care: Care { light: :shade }))
  expect_every_pick_right(potted(plant), 2)
}
