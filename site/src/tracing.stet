// Turns the links that were counted into spirals to draw.
import ./crowding { Leaf }
import ./neighbors { Family, Gauge, Hand, Link, nearest }
import ./pattern { Net, Pattern, band_start, net, pattern_by }
import ./plant { Plant }

// A spiral's links, from its outer end inward.
pub data Spiral { links: List<Link> }

// The links to draw. The first leads out of the pattern, so it's left off unless it's all there is.
pub fn Spiral.line(self) -> [Link] {
  if @links.size > 1 { @links[1..] } else { @links }
}

// Each leaf's links to its neighbors, which don't line up. The count was tried from `band_start`.
pub data Tangle { net: Net, band_start: Size }

// A link that goes further round than this passes over the leaves between its ends.
const widest_old_link = 110

// The links to draw, each with its degrees clockwise by the shorter way round. Two leaves are only
// joined once. A seedling's first leaves stand opposite each other, and their links would hide the
// heart, so the wide ones are left off unless they were counted.
pub fn Tangle.lines(self) -> List<Link> {
  var lines = List<Link>()
  for hand in Hand.all {
    for link in @net.family(hand).links {
      if link.degrees > widest_old_link and link.from < @band_start { continue }
      if lines.any(line => line.from == link.from and line.to == link.to) { continue }
      degrees = if link.degrees > 180 { link.degrees - 360 } else { link.degrees }
      lines.push(Link { ..link, degrees: if hand == :clockwise { degrees } else { -degrees } })
    }
  }

  lines
}

pub type Tracing =
  | nothing
  | tangle(Tangle)
  | spirals(clockwise: List<Spiral>, counterclockwise: List<Spiral>, ranks: List<Spiral>)

// Traces a plant as it stood in one week of its life.
pub fn tracing_in(plant: Plant, week: Size) -> Tracing {
  then = plant.weeks[week]
  tracing_of(plant.stem.leaves[..then.leaf_count], then.pattern, plant.fallen_by(week))
}

// Traces the pattern that these leaves were found to have. Leaves before `fallen` are left out.
pub fn tracing_of(leaves: [Leaf], pattern: Pattern, fallen: Size) -> Tracing {
  if pattern == :too_young or leaves.size < 2 { return :nothing }
  oldest = Int(fallen).clamp(1, leaves.size - 1)
  if pattern == :irregular {
    return :tangle(Tangle {
      net: net(leaves, oldest, :plain),
      band_start: band_start(leaves, :plain),
    })
  }

  gauge = Gauge.all.first_where(gauge => pattern_by(leaves, gauge) == pattern) else return :nothing
  widest = widest_net(leaves, gauge, pattern, oldest)
  has_ranks = pattern is :spirals(1, 1) | :spirals(2, 2)
  :spirals(
    spirals_in(leaves, widest.clockwise),
    spirals_in(leaves, widest.counterclockwise),
    if has_ranks {
      spirals_in(leaves, straight_down(leaves, widest.clockwise, gauge))
    } else {
      []
    },
  )
}

// In ranks and pairs, a step clockwise and then one counterclockwise lead to the leaf straight
// below. Those lines are what the eye sees, since the spirals are too flat to notice. A
// link's degrees are what's left of the clockwise step, and may be negative.
fn straight_down(leaves: [Leaf], clockwise: Family, gauge: Gauge) -> Family {
  links = clockwise.links.map(step => {
    // The first leaf has nothing below it.
    if step.to == 0 { return step }
    back = nearest(leaves, step.to, :counterclockwise, gauge)
    Link { ..step, to: back.to, degrees: step.degrees - back.degrees, drop: step.drop + back.drop }
  })

  Family { ..clockwise, links }
}

// Widens the band that was counted, for as long as the older leaves keep to the same spirals.
fn widest_net(leaves: [Leaf], gauge: Gauge, pattern: Pattern, oldest: Size) -> Net {
  var first = band_start(leaves, gauge)
  whole = net(leaves, min(oldest, first), gauge)
  while first > oldest and narrowed(whole, first - 1).pattern() == pattern { first -= 1 }

  narrowed(whole, first)
}

fn narrowed(whole: Net, first: Size) -> Net {
  Net {
    clockwise: whole.clockwise.starting_at(first),
    counterclockwise: whole.counterclockwise.starting_at(first),
  }
}

// The spirals are in the order of their outer ends, going clockwise.
fn spirals_in(leaves: [Leaf], family: Family) -> List<Spiral> {
  exits = family.links.filter(link => link.to < family.first)
  exits.sorted_by(exit => leaves[exit.from].angle).map(exit => follow_inward(family, exit))
}

fn follow_inward(family: Family, exit: Link) -> Spiral {
  var links: List<Link> = [exit], latest = exit.from
  for link in family.links {
    if link.to != latest { continue }
    links.push(link)
    latest = link.from
  }

  Spiral { links }
}

pub fn Tracing.family(self, hand: Hand) -> List<Spiral> {
  :spirals(clockwise, counterclockwise, _) = self else return []
  if hand == :clockwise { clockwise } else { counterclockwise }
}

pub fn Tracing.ranks(self) -> List<Spiral> {
  if self is :spirals(_, _, ranks) { ranks } else { [] }
}

// The family with fewer spirals comes first, so that it always has the same color.
pub fn Tracing.hands(self) -> List<Hand> {
  if self is not :spirals(_, _, _) { return [] }
  Hand.all.sorted_by(hand => @family(hand).size)
}

// The older leaves that this one is linked to in the tracing. One leaf can be the nearest on both
// sides, as it is in two ranks.
pub fn Tracing.neighbors_of(self, leaf: Size) -> Set<Size> {
  Set.of(Hand.all.filter_map(hand => {
    links = if self is :tangle(tangle) {
      tangle.net.family(hand).links
    } else {
      @family(hand).flat_map(spiral => spiral.links)
    }

    links.first_where(link => link.from == leaf)?.to
  }))
}
