// Chooses the numbers that the close-up shows, and the leaf that each belongs on.
import ./badges { Badge, add_badges }
import ./picture { Picture, half_width }
import ./point { Point, polar }
import ./rosette { Blade, Rosette, stub_length }

// Every number in the picture, in its place. `shown` has the leaves that the lines have reached.
pub fn all_numbers(shown: Rosette, picture: Picture, picked: Size?) -> List<Badge> {
  spirals = spiral_numbers(shown, picture)
  leaf = picked else return spirals
  add_badges(spirals, leaf_numbers(picture, leaf), half_width)
}

// The spirals are numbered, so that anyone can check the count.
fn spiral_numbers(shown: Rosette, picture: Picture) -> List<Badge> {
  var badges = List<Badge>()
  spirals = picture.numbered_spirals()
  for index, spiral in spirals {
    outermost = spiral.links.filter_map(link => shown.blade(link.from)).first() else continue
    badges.push(Badge(outermost.middle(), index + 1, :spiral(index, spirals.size)))
  }

  add_badges([], badges, half_width)
}

// Badges for a leaf's older neighbors and then the leaf, with their numbers in the birth order.
fn leaf_numbers(picture: Picture, leaf: Size) -> List<Badge> {
  // No number is there twice, and none is missing or wrong.
  claim every i in 0..result.size {
    every j in 0..i { result[i].number != result[j].number }
  }

  claim if picture.rosette.blade(leaf) is not none {
    every other: Size {
      result.any(badge => badge.number == other + 1)
        == (picture.rosette.blade(other) is not none
          and (other == leaf or picture.tracing.neighbors_of(leaf).has(other)))
    }
  }

  blade = picture.rosette.blade(leaf) else return []
  var badges = List<Badge>()
  for neighbor in picture.tracing.neighbors_of(leaf) {
    older = picture.rosette.blade(neighbor) else continue
    badges.push(Badge(number_place(older), neighbor + 1, :neighbor))
  }

  badges + [Badge(number_place(blade), leaf + 1, :picked)]
}

fn number_place(blade: Blade) -> Point {
  polar(blade.degrees, if blade.is_pinched { stub_length * blade.reach() } else { blade.reach() })
}
