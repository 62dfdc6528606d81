// Which leaves are next to which. Nothing here knows about genes, care or the golden angle. It only
// measures where the leaves are.
import ./crowding { Leaf, length_of_degree, places }

pub table Hand     | label: Str {
  clockwise        | "clockwise"
  counterclockwise | "counterclockwise"
}

// In a honeycomb, two neighbors on one side are almost equally near, and a single degree would flip
// between them. So the stem can also be measured a little stretched or squashed, which settles
// every such tie the same way. A step round the stem has a weight of 10.
pub table Gauge | height_weight: Int {
  plain         | 10
  stretched     | 16
  squashed      | 6
}

// The step from a leaf to an older one. Leaves are named by their place in the birth order.
pub data Link { from: Size, to: Size, degrees: Int, drop: Int }

// How far it is from one leaf round to another, going one way only. A leaf that's straight below is
// on neither side, so it's a whole turn away.
fn degrees_round(from: Leaf, to: Leaf, hand: Hand) -> Int {
  claim 1 <= result <= places
  claim hand != :clockwise or (from.angle + result) % places == to.angle
  claim hand != :counterclockwise or (to.angle + result) % places == from.angle

  degrees = if hand == :clockwise { to.angle - from.angle } else { from.angle - to.angle }
  if degrees > 0 { degrees } else { degrees + places }
}

fn squared_distance(from: Leaf, to: Leaf, hand: Hand, gauge: Gauge) -> Int {
  across = degrees_round(from, to, hand) * length_of_degree
  drop = from.height - to.height
  10 * across * across + gauge.height_weight * drop * drop
}

// The link goes to an older leaf, and no older leaf on that side is nearer.
pub spec fn is_nearest(leaves: [Leaf], link: Link, hand: Hand, gauge: Gauge) -> Bool {
  link.to < link.from < leaves.size
    and link.degrees == degrees_round(leaves[link.from], leaves[link.to], hand)
    and link.drop == leaves[link.from].height - leaves[link.to].height
    and every other in 0..link.from {
      squared_distance(leaves[link.from], leaves[link.to], hand, gauge)
        <= squared_distance(leaves[link.from], leaves[other], hand, gauge)
    }
}

// The link from a leaf to its nearest older neighbor on one side.
pub fn nearest(leaves: [Leaf], from: Size, hand: Hand, gauge: Gauge) -> Link {
  require 1 <= from < leaves.size
  claim result.from == from and is_nearest(leaves, result, hand, gauge)

  leaf = leaves[from]
  var to: Size = 0, least = squared_distance(leaf, leaves[0], hand, gauge)
  for other in 1..from {
    invariant to < other and least == squared_distance(leaf, leaves[to], hand, gauge)
    invariant every seen in 0..other { least <= squared_distance(leaf, leaves[seen], hand, gauge) }

    distance = squared_distance(leaf, leaves[other], hand, gauge)
    if distance <= least { (to, least) = (other, distance) }
  }

  Link {
    from,
    to,
    degrees: degrees_round(leaf, leaves[to], hand),
    drop: leaf.height - leaves[to].height,
  }
}

// The links on one side of each leaf in a band, which runs from some leaf to the newest.
pub data Family { first: Size, links: List<Link> }

pub spec fn is_family(leaves: [Leaf], family: Family, hand: Hand, gauge: Gauge) -> Bool {
  family.first + family.links.size == leaves.size and every i in 0..family.links.size {
    family.links[i].from == family.first + i and is_nearest(leaves, family.links[i], hand, gauge)
  }
}

pub fn family(leaves: [Leaf], first: Size, hand: Hand, gauge: Gauge) -> Family {
  require 1 <= first < leaves.size
  claim result.first == first and is_family(leaves, result, hand, gauge)

  var links = List<Link>()
  for from in first..leaves.size { links.push(nearest(leaves, from, hand, gauge)) }

  Family { first, links }
}

// The same family in a narrower band.
pub fn Family.starting_at(self, first: Size) -> Family {
  require @first <= first <= @first + @links.size

  Family { first, links: @links[first - @first..] }
}

// If no links fork, each spiral leaves the band by exactly one of them.
pub fn Family.spiral_count(self) -> Size { @links.count(link => link.to < @first) }

// Links make spirals if they run side by side, which means that none merge and all are much alike.
pub fn Family.is_regular(self) -> Bool { not @has_fork() and @is_even() }

pub fn Family.has_fork(self) -> Bool {
  any later in 0..@links.size {
    any earlier in 0..later { @links[earlier].to == @links[later].to }
  }
}

// A link may stray from its family's average by this percentage of that average's length.
const tolerance = 35

fn Family.is_even(self) -> Bool {
  if @links.is_empty() { return false }
  across = @links.sum(link => link.degrees) * length_of_degree / @links.size
  drop = @links.sum(link => link.drop) / @links.size
  allowed = (across * across + drop * drop) * tolerance * tolerance / 10_000
  @links.all(link => {
    (off_across, off_drop) = (link.degrees * length_of_degree - across, link.drop - drop)
    off_across * off_across + off_drop * off_drop <= allowed
  })
}
