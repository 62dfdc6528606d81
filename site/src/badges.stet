// Finds places for the numbers on a rosette, so that each can be read and traced to its leaf.
import ./point { Point, polar }

// What a badge numbers: one of a family's spirals, a picked leaf, or a neighbor of that leaf.
pub type Subject = spiral(index: Size, family_size: Size) | picked | neighbor

// A number in a disc. If it isn't `at` its `target`, a pointer runs from one to the other.
pub data Badge { target: Point, at: Point, number: Int, subject: Subject, radius: F64 }

pub fn Badge.new(target: Point, number: Int, subject: Subject) -> Badge {
  radius = if subject == :picked { 0.056 } else { 0.046 }
  Badge { target, at: target, number, subject, radius }
}

// The width of the dark ring round a badge.
pub const edge = 0.006

fn Badge.overlaps(self, other: Badge, gap: F64 = 0.0) -> Bool {
  (@at - other.at).distance() < @radius + other.radius + 2.0 * edge + gap
}

// Returns the `placed` badges as they are, and then the `wanted` ones. One that's clear of all the
// others stays on its target. The rest go beyond the outermost target, which is where the lines
// end. The picture runs `half_width` from the heart to each side.
pub fn add_badges(placed: [Badge], wanted: [Badge], half_width: F64) -> List<Badge> {
  var badges = placed + wanted
  var crowded = List<Size>(), settled = List<Badge>()
  for i, badge in badges {
    // Every badge overlaps itself.
    is_crowded = i >= placed.size and badges.count(other => badge.overlaps(other)) > 1
    if is_crowded { crowded.push(i) } else { settled.push(badge) }
  }

  // The nearest ring is clear of the lines, and long enough for them all with room to spare.
  reach = wanted.map(badge => badge.target.distance()).max() else 0.0
  nearest_ring = max(reach + 0.11, min(0.03 * F64(crowded.size), 0.9))

  // The innermost have the longest pointers, so they choose first.
  for i in crowded.sorted_by(i => badges[i].target.distance()) {
    choices = places_for(badges[i], nearest_ring, half_width)
    badges[i] = choices.first_where(it => is_clear(it, settled) and not is_tangled(it, settled))
      else choices.first_where(it => is_clear(it, settled))
      else panic("there's room round the rosette for more numbers than any plant has")
    settled.push(badges[i])
  }

  badges
}

// The places where a badge could go, nearest first.
fn places_for(badge: Badge, nearest_ring: F64, half_width: F64) -> List<Badge> {
  var choices = List<Badge>()
  for ring in 0..6 {
    for aside in -180..180 by 4 {
      at = polar(badge.target.degrees() + F64(aside), nearest_ring + 0.06 * F64(ring))
      is_in_picture = max(at.x.abs(), at.y.abs()) + badge.radius + edge < half_width
      if is_in_picture { choices.push(Badge { ..badge, at }) }
    }
  }

  choices.sorted_by(choice => (choice.at - choice.target).distance())
}

fn is_clear(badge: Badge, others: [Badge]) -> Bool {
  not others.any(other => badge.overlaps(other, gap: 2.0 * edge))
}

// A pointer that passed under another badge, or crossed its pointer, could be taken for that one's.
fn is_tangled(badge: Badge, others: [Badge]) -> Bool {
  others.any(other => {
    badge.passes_under(other)
      or other.passes_under(badge)
      or (badge.divides(other) and other.divides(badge))
  })
}

fn Badge.passes_under(self, other: Badge) -> Bool {
  (pointer, away) = (@at - @target, other.at - @target)
  along = pointer.x * away.x + pointer.y * away.y
  0.0 < along < pointer.distance().pow(2.0)
    and @side_of(other.at).abs() < (other.radius + 2.0 * edge) * pointer.distance()
}

// Whether the ends of the other's pointer are on opposite sides of the line that this one's is on.
fn Badge.divides(self, other: Badge) -> Bool { @side_of(other.target) * @side_of(other.at) < 0.0 }

// How far a point is to one side of the pointer, times the pointer's length.
fn Badge.side_of(self, point: Point) -> F64 {
  (pointer, away) = (@at - @target, point - @target)
  pointer.x * away.y - pointer.y * away.x
}
