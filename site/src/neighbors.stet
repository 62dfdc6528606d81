// Which leaves are next to which. Nothing here knows about genes, care or the golden angle. It only
// measures where the leaves are.
import ./crowding { Leaf, length_of_degree, places }

pub table Hand     | label: Str {
  clockwise        | "clockwise"
  counterclockwise | "counterclockwise"
}

// In a honeycomb, two neighbors on one side are almost equally near, and a single degree would flip
// between them. So the stem can also be measured a little stretched or squashed, which settles
// every such tie the same way. A step round the stem has a weight of 10.
pub table Gauge | height_weight: Int {
  plain         | 10
  stretched     | 16
  squashed      | 6
}

// The step from a leaf to an older one. Leaves are named by their place in the birth order.
pub data Link { from: Size, to: Size, degrees: Int, drop: Int } where to < from

// How far it is from one leaf round to another, going one way only. A leaf that's straight below is
// on neither side, so it's a whole turn away.
fn degrees_round(from: Leaf, to: Leaf, hand: Hand) -> Int {
  claim 1 <= result <= places
  claim hand != :clockwise or (from.angle + result) % places == to.angle
  claim hand != :counterclockwise or (to.angle + result) % places == from.angle

  degrees = if hand == :clockwise { to.angle - from.angle } else { from.angle - to.angle }
  if degrees > 0 { degrees } else { degrees + places }
}

fn squared_distance(from: Leaf, to: Leaf, hand: Hand, gauge: Gauge) -> Int {
  across = degrees_round(from, to, hand) * length_of_degree
  drop = from.height - to.height
  10 * across * across + gauge.height_weight * drop * drop
}

// The link goes to an older leaf, and no older leaf on that side is nearer.
pub spec fn is_nearest(leaves: [Leaf], link: Link, hand: Hand, gauge: Gauge) -> Bool {
  link.to < link.from < leaves.size
    and link.degrees == degrees_round(leaves[link.from], leaves[link.to], hand)
    and link.drop == leaves[link.from].height - leaves[link.to].height
    and every other in 0..link.from {
      squared_distance(leaves[link.from], leaves[link.to], hand, gauge)
        <= squared_distance(leaves[link.from], leaves[other], hand, gauge)
    }
}

// The link from a leaf to its nearest older neighbor on one side.
pub fn nearest(leaves: [Leaf], from: Size, hand: Hand, gauge: Gauge) -> Link {
  require 1 <= from < leaves.size
  claim result.from == from and is_nearest(leaves, result, hand, gauge)

  leaf = leaves[from]
  var to: Size = 0, least = squared_distance(leaf, leaves[0], hand, gauge)
  for other in 1..from {
    invariant to < other and least == squared_distance(leaf, leaves[to], hand, gauge)
    invariant every seen in 0..other { least <= squared_distance(leaf, leaves[seen], hand, gauge) }

    distance = squared_distance(leaf, leaves[other], hand, gauge)
    if distance <= least { (to, least) = (other, distance) }
  }

  Link {
    from,
    to,
    degrees: degrees_round(leaf, leaves[to], hand),
    drop: leaf.height - leaves[to].height,
  }
}

// The links on one side of each leaf in a band, which runs from some leaf to the newest.
pub data Family { first: Size, links: List<Link> }

pub spec fn is_family(leaves: [Leaf], family: Family, hand: Hand, gauge: Gauge) -> Bool {
  family.first + family.links.size == leaves.size and every i in 0..family.links.size {
    family.links[i].from == family.first + i and is_nearest(leaves, family.links[i], hand, gauge)
  }
}

pub fn family(leaves: [Leaf], first: Size, hand: Hand, gauge: Gauge) -> Family {
  require 1 <= first < leaves.size
  claim result.first == first and is_family(leaves, result, hand, gauge)

  var links = List<Link>()
  for from in first..leaves.size { links.push(nearest(leaves, from, hand, gauge)) }

  Family { first, links }
}

// The same family in a narrower band.
pub fn Family.starting_at(self, first: Size) -> Family {
  require @first <= first <= @first + @links.size

  Family { first, links: @links[first - @first..] }
}

// Each leaf of the band has one link, which goes to an older leaf.
pub spec fn Family.is_in_order(self) -> Bool {
  every i in 0..@links.size { @links[i].from == @first + i and @links[i].to < @first + i }
}

// Follows the links from a leaf, to the first leaf that's outside the band. Leaves are on the same
// chain if they lead to the same end.
spec fn Family.end_of_chain(self, leaf: Int) -> Int {
  decreases max(leaf, 0)

  if not (@first <= leaf < @first + @links.size) { return leaf }
  next = @links[leaf - @first].to
  if next < leaf { @end_of_chain(next) } else { leaf }
}

spec fn Family.is_oldest_on_chain(self, leaf: Int) -> Bool {
  every older in @first..leaf { @end_of_chain(older) != @end_of_chain(leaf) }
}

// How many different chains the leaves of the band are on.
pub spec fn Family.chain_count(self) -> Int { @links.count(link => @is_oldest_on_chain(link.from)) }

pub fn Family.spiral_count(self) -> Size {
  claim if @is_in_order() and not @has_fork() { result == @chain_count() }

  prove if @is_in_order() and not @has_fork() {
    @links.count(link => link.to < @first) == @chain_count()
  } by {
    prove every i in 0..@links.size {
      (@links[i].to < @first) == @is_oldest_on_chain(@links[i].from)
    } by {
      each_chain_leaves_once(self, i)
    }
  }

  @links.count(link => link.to < @first)
}

// If no links fork, each chain leaves the band by exactly one of them, which is its oldest. A
// link that stays in the band leads to an older leaf on its chain. One that leaves it ends at a
// leaf that no older chain can reach, since that would be a fork.
proof fn each_chain_leaves_once(family: Family, i: Int) {
  require family.is_in_order() and not family.has_fork() and 0 <= i < family.links.size
  claim (family.links[i].to < family.first) == family.is_oldest_on_chain(family.first + i)
}

// Links make spirals if they run side by side, which means that none merge and all are much alike.
pub fn Family.is_regular(self) -> Bool { not @has_fork() and @is_even() }

pub fn Family.has_fork(self) -> Bool {
  any later in 0..@links.size {
    any earlier in 0..later { @links[earlier].to == @links[later].to }
  }
}

// A link may stray from its family's average by this percentage of that average's length.
const tolerance = 35

fn Family.is_even(self) -> Bool {
  if @links.is_empty() { return false }
  across = @links.sum(link => link.degrees) * length_of_degree / @links.size
  drop = @links.sum(link => link.drop) / @links.size
  allowed = (across * across + drop * drop) * tolerance * tolerance / 10_000
  @links.all(link => {
    (off_across, off_drop) = (link.degrees * length_of_degree - across, link.drop - drop)
    off_across * off_across + off_drop * off_drop <= allowed
  })
}
