// Chooses the lines that the close-up draws over its leaves, and the diamonds that go on them.
import ./neighbors { Hand, Link }
import ./picture { Picture }
import ./rosette { Blade, Rosette }
import ./tracing { Spiral }

// Every link here has its degrees clockwise, so they're negative if it runs the other way. A link
// is only drawn if both of its leaves are in the picture.
pub type Lines = tangle(List<Link>) | curves(List<Curve>)

pub data Curve { kind: CurveKind, links: List<Link> }

// When both families are shown, the one with fewer spirals has an `order` of 0.
pub type CurveKind = family(order: Size) | numbered | rank

// Later curves go over earlier ones.
pub fn lines_in(picture: Picture) -> Lines {
  tracing = picture.tracing
  if picture.showing == :leaves_only { return :curves([]) }
  if tracing is :tangle(tangle) { return :tangle(tangle.lines()) }
  if picture.showing is :one(hand) {
    return :curves(curves(tracing.family(hand), hand, :numbered))
  }

  // A rank has no hand. It can twist either way, so its degrees are clockwise already.
  ranks = tracing.ranks().map(rank => Curve { kind: :rank, links: rank.line() })
  if not ranks.is_empty() { return :curves(ranks) }
  var both = List<Curve>()
  for order, hand in reverse tracing.hands() {
    both.append(curves(tracing.family(hand), hand, :family(order)))
  }

  :curves(both)
}

fn curves(spirals: [Spiral], hand: Hand, kind: CurveKind) -> List<Curve> {
  sign = if hand == :clockwise { 1 } else { -1 }
  spirals.map(spiral => {
    Curve { kind, links: spiral.line().map(link => Link { ..link, degrees: sign * link.degrees }) }
  })
}

// The pinched leaves that a drawn line meets, each of which gets a diamond.
pub fn Lines.stubs_met(self, shown: Rosette) -> List<Blade> {
  links = match self {
    :tangle(chords) => chords
    :curves(all) => all.flat_map(curve => curve.links)
  }

  drawn =
    links.filter(link => shown.blade(link.from) is not none and shown.blade(link.to) is not none)
  shown.blades.filter(blade => {
    blade.is_pinched and drawn.any(link => blade.index == link.from or blade.index == link.to)
  })
}
