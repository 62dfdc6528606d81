import ../care { Care }
import ../plant { Plant }
import ../starters
import ../tracing { tracing_of }

fn picture_of(plant: Plant, hand: Hand) -> Picture {
  rosette = Rosette.of(plant, F64(plant.age()))
  Picture {
    rosette,
    look: Look(plant.genes, :bright),
    tracing: tracing_of(plant.stem.leaves, plant.pattern(), rosette.fallen_count()),
    showing: :one(hand),
    flower: none,
  }
}

fn numbers_on(picture: Picture) -> List<Badge> { spiral_numbers(picture.rosette, picture) }

// A badge has a dark edge that's 0.006 wide.
fn overlap(a: Badge, b: Badge) -> Bool { (a.at - b.at).distance() < a.radius + b.radius + 0.012 }

fn expect_readable(badges: [Badge]) {
  for i, badge in badges {
    expect not badges[..i].any(other => overlap(badge, other))
    expect max(badge.at.x.abs(), badge.at.y.abs()) + badge.radius < half_width
  }
}

// The lines run inward from the targets.
fn expect_off_lines_and_pointers(moved: Badge, badges: [Badge]) {
  for other in badges {
    expect moved.at.distance() - moved.radius > other.target.distance()
    if other == moved { continue }
    for step in 0..=20 {
      on_pointer = moved.target + (moved.at - moved.target) * (F64(step) / 20.0)
      expect (on_pointer - other.at).distance() > other.radius
    }
  }
}

fn outer_ends(picture: Picture, hand: Hand) -> List<Point> {
  picture.tracing.family(hand).map(spiral => {
    spiral.links.filter_map(link => picture.rosette.blade(link.from))[0].middle()
  })
}

test "a count that holds only at the heart has each of its numbers once, and clear of the others" {
  var plant = Plant.from_seed(Genes { bud: 1, speed: 2 })
  for _ in 0..41 { plant.grow_week(Care { light: :full_sun }) }
  expect plant.stem.leaves.size == 194 and plant.pattern() == :spirals(10, 15)
  (hand, count) = each((Hand.counterclockwise, 10), (Hand.clockwise, 15))
  badges = numbers_on(picture_of(plant, hand))
  expect badges.map(badge => badge.number) == List.filled_by(count, i => i + 1)
  expect_readable(badges)
  for badge in badges { expect_off_lines_and_pointers(badge, badges) }
}

test "Juniper's numbers are on the outer ends of its spirals" {
  hand = each(Hand.all)
  picture = picture_of(starters.first_garden().pots()[0].plant, hand)
  expect numbers_on(picture).map(badge => badge.at) == outer_ends(picture, hand)
}

test "in any week of any life, the numbers can be read, and those that stand clear aren't moved" (
  genes: Genes,
  first: Care,
  then: Care,
) {
  var plant = Plant.from_seed(genes)
  for week in 1..=24 {
    plant.grow_week(if week < 12 { first } else { then })
    for hand in Hand.all {
      picture = picture_of(plant, hand)
      (badges, ends) = (numbers_on(picture), outer_ends(picture, hand))
      expect badges.map(badge => badge.number) == List.filled_by(ends.size, i => i + 1)
      expect_readable(badges)
      expect badges.map(badge => badge.target) == ends
      for i, end in ends {
        if ends.count(other => (other - end).distance() < 0.104) == 1 {
          expect badges[i].at == end
        } else {
          expect_off_lines_and_pointers(badges[i], badges)
        }
      }
    }
  }
}
