// Paints one plant from above, in three layers: the soil, the leaves, and the lines over them.
import browser
import random
import ../genes { Genes }
import ../neighbors { Hand, Link }
import ../rosette { Blade, Point, Rosette, polar }
import ../tracing { Spiral, Tangle, Tracing }
import ./flowers
import ./leaves { Look, Pen, paint_blade, trace_blade }
import ./marks { badge, chalk, disc, ink, stroke_edged }

// The canvas runs this far from the middle to each edge, where the longest leaf is 1.
pub const half_width = 1.1

pub type Showing = everything | one(Hand) | leaves_only

// `flower` has the genes of a plant that's in flower.
pub data Picture {
  rosette: Rosette,
  look: Look,
  tracing: Tracing,
  showing: Showing,
  flower: Genes?,
}

// The family with fewer spirals comes first. Pink is lost on purple leaves, so those get blue.
pub fn family_color(order: Int, look: Look) -> Literal {
  if order == 0 { "#ffcf3f" } else if look.is_purple() { "#5fdcff" } else { "#ff5fa8" }
}

// Ranks belong to neither family, so they have a color that neither ever has. Violet is lost on
// purple leaves, so those get green.
pub fn rank_color(look: Look) -> Literal {
  if look.is_purple() { "#4be05a" } else { "#8a4dff" }
}

// When one family is shown, each of its spirals has leaves of its own color.
pub fn paint_leaves(pen: Pen, picture: Picture) {
  if picture.flower is some(genes) { flowers.paint_in_corner(pen, genes) }
  spirals = if picture.showing is :one(hand) { picture.tracing.family(hand) } else { [] }
  for blade in picture.rosette.on_plant() {
    owner = spirals.find_where(spiral => spiral.links.any(link => link.from == blade.index))
    var look = picture.look
    if owner is some(number) {
      hue = 20.0 + 360.0 * F64(number) / F64(spirals.size)
      look = Look { ..look, hue, saturation: 56.0, blush: 0.0 }
    }

    paint_blade(pen, blade, look)
  }
}

// `extent` is how far out from the heart the lines have got, from 0 to 1.
pub fn paint_lines(pen: Pen, picture: Picture, extent: F64) {
  shown = Rosette { blades: picture.rosette.blades.filter(blade => blade.length <= extent) }
  if picture.showing == :leaves_only { return }
  if picture.tracing is :tangle(tangle) {
    paint_tangle(pen, shown, tangle)
  } else if picture.showing is :one(hand) {
    paint_numbered(pen, shown, picture.tracing.family(hand), hand)
  } else if picture.tracing.ranks().is_empty() {
    paint_families(pen, shown, picture.tracing, picture.look)
  } else {
    paint_ranks(pen, shown, picture.tracing.ranks(), picture.look)
  }
}

fn paint_families(pen: Pen, rosette: Rosette, tracing: Tracing, look: Look) {
  for order, hand in reverse tracing.hands() {
    color = family_color(order, look)
    for spiral in tracing.family(hand) { paint_spiral(pen, rosette, spiral, hand, color) }
  }
}

fn paint_ranks(pen: Pen, rosette: Rosette, ranks: [Spiral], look: Look) {
  for rank in ranks {
    paint_spiral(pen, rosette, rank, :clockwise, rank_color(look), width: 0.018)
  }
}

// Outlines a leaf, and marks it and its older neighbors with their numbers in the birth order.
pub fn paint_picked(pen: Pen, picture: Picture, leaf: Size) {
  blades = picture.rosette.on_plant()
  blade = blades.first_where(blade => blade.index == leaf) else return
  trace_blade(pen, blade, picture.look)
  pen.fill_style = "rgb(255 250 240 / 0.3)"
  pen.fill()
  stroke_edged(pen, 0.008, chalk)
  for neighbor in picture.tracing.neighbors_of(leaf) {
    if blades.first_where(other => other.index == neighbor) is some(older) {
      badge(pen, older.middle(), neighbor + 1, "#c5d3c8")
    }
  }

  badge(pen, blade.middle(), leaf + 1, chalk, radius: 0.056)
}

// The leaf that's on top at one of the canvas's pixels. The pen has to be as `fresh_pen` left it.
pub fn leaf_at(pen: Pen, picture: Picture, pixel: Point) -> Size? {
  for blade in reverse picture.rosette.on_plant() {
    trace_blade(pen, blade, picture.look)
    if pen.is_point_in_path(pixel.x, pixel.y) { return blade.index }
  }

  none
}

pub fn paint_soil(pen: Pen) {
  middle = Point { x: 0.0, y: 0.0 }
  disc(pen, Point { x: 0.02, y: 0.035 }, 0.9, "rgb(0 0 0 / 0.25)")
  disc(pen, middle, 0.89, "#c8714c")
  disc(pen, middle, 0.83, "#8f4a30")
  disc(pen, middle, 0.81, "#33261f")
  var rng = random.new(7)
  for _ in 0..420 {
    at = polar(360.0 * rng.float(), 0.78 * rng.float().sqrt())
    disc(pen, at, 0.008 + 0.018 * rng.float(), "hsl(28 16% {rng.between(18, 38)}%)")
  }
}

// The spirals are numbered, so that anyone can check the count.
fn paint_numbered(pen: Pen, rosette: Rosette, spirals: [Spiral], hand: Hand) {
  for spiral in spirals {
    paint_spiral(pen, rosette, spiral, hand, chalk, width: 0.007)
  }

  for number, spiral in spirals {
    outermost = spiral.links.filter_map(link => rosette.blade(link.from)).first() else continue
    badge(pen, outermost.middle(), number + 1, chalk)
  }
}

// An irregular plant's links run from dot to dot, so that its forks and dead ends show.
fn paint_tangle(pen: Pen, rosette: Rosette, tangle: Tangle) {
  var ends = List<Blade>()
  pen.begin_path()
  for line in tangle.lines() {
    from = rosette.blade(line.from) else continue
    to = rosette.blade(line.to) else continue
    trace_chord(pen, from.middle(), to.middle(), line.degrees)
    ends.extend([from, to])
  }

  stroke_edged(pen, 0.004, chalk)

  // The dots are smaller at the heart, where the leaves are close together.
  for blade in ends {
    radius = 0.005 + 0.012 * blade.length.sqrt()
    disc(pen, blade.middle(), radius + 0.004, ink)
    disc(pen, blade.middle(), radius, chalk)
  }
}

// A line that's all but straight, unless its ends are nearly opposite. Then it bows to one side, to
// miss the dots that lie between them.
fn trace_chord(pen: Pen, from: Point, to: Point, degrees: Int) {
  bow = 0.4 * (F64(degrees) / 180.0).pow(5.0)
  pen.move_to(from.x, from.y)
  pen.quadratic_curve_to(
    (from.x + to.x) / 2.0 + bow * (to.y - from.y),
    (from.y + to.y) / 2.0 - bow * (to.x - from.x),
    to.x,
    to.y,
  )
}

fn paint_spiral(
  pen: Pen,
  rosette: Rosette,
  spiral: Spiral,
  hand: Hand,
  color: Str,
  width: F64 = 0.011,
) {
  pen.begin_path()
  for link in spiral.line() { trace_link(pen, rosette, link, hand) }

  stroke_edged(pen, width, color)
}

// A link curves round the heart of the rosette, as it does round the stem.
fn trace_link(pen: Pen, rosette: Rosette, link: Link, hand: Hand) {
  inner = rosette.blade(link.from) else return
  outer = rosette.blade(link.to) else return
  sweep = F64(if hand == :clockwise { link.degrees } else { -link.degrees })
  steps = 2 + link.degrees.abs() / 5
  pen.move_to(inner.middle().x, inner.middle().y)
  for step in 1..=steps {
    part = F64(step) / F64(steps)
    point =
      polar(inner.degrees + sweep * part, inner.reach() + (outer.reach() - inner.reach()) * part)
    pen.line_to(point.x, point.y)
  }
}
