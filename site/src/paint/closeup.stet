// Paints one plant from above, in three layers: the soil, the leaves, and the lines over them.
import browser
import random
import ../lines { Curve, lines_in }
import ../look { Look }
import ../neighbors { Link }
import ../numbering { all_numbers }
import ../picture { Picture }
import ../point { Point, polar }
import ../rosette { Blade, Rosette }
import ./flowers
import ./leaves { paint_blade, trace_blade }
import ./marks {
  chalk, disc, ink, neighbor_color, paint_badges, paint_pinch_mark, spiral_hue, stroke_edged,
}
import ./pen { Pen }

// The family with fewer spirals comes first. Pink is lost on purple leaves, so those get blue.
pub fn family_color(order: Int, look: Look) -> Literal {
  if order == 0 { "#ffcf3f" } else if look.is_purple() { "#5fdcff" } else { "#ff5fa8" }
}

// Ranks belong to neither family, so they have a color that neither ever has. Violet is lost on
// purple leaves, so those get green.
pub fn rank_color(look: Look) -> Literal {
  if look.is_purple() { "#4be05a" } else { "#8a4dff" }
}

// When one family is shown, each of its spirals has leaves of its own color.
pub fn paint_leaves(pen: Pen, picture: Picture) {
  if picture.flower is some(genes) { flowers.paint_in_corner(pen, genes) }
  spirals = picture.numbered_spirals()
  for blade in picture.rosette.blades {
    owner = spirals.find_where(spiral => spiral.links.any(link => link.from == blade.index))
    var look = picture.look
    if owner is some(index) {
      look = Look { ..look, hue: spiral_hue(index, spirals.size), saturation: 56.0, blush: 0.0 }
    }

    paint_blade(pen, blade, look)
  }
}

// `extent` is how far out from the heart the lines have got, from 0 to 1.
pub fn paint_lines(pen: Pen, picture: Picture, extent: F64, picked: Size?) {
  shown = Rosette { blades: picture.rosette.blades.filter(blade => blade.length <= extent) }
  lines = lines_in(picture)
  match lines {
    :tangle(links) => paint_tangle(pen, shown, links)
    :curves(curves) => for curve in curves { paint_curve(pen, shown, curve, picture.look) }
  }

  if picked is some(leaf) { paint_picked(pen, picture, leaf) }
  badges = all_numbers(shown, picture, picked)
  paint_badges(pen, badges)
  for stub in lines.stubs_met(shown) {
    paint_pinch_mark(pen, stub.middle(), 0.014 + 0.014 * stub.length.sqrt(), badges)
  }
}

fn paint_picked(pen: Pen, picture: Picture, leaf: Size) {
  blade = picture.rosette.blade(leaf) else return
  trace_blade(pen, blade, picture.look)
  pen.fill_style = "rgb(255 250 240 / 0.3)"
  pen.fill()
  stroke_edged(pen, 0.008, chalk)
  for neighbor in picture.tracing.neighbors_of(leaf) {
    older = picture.rosette.blade(neighbor) else continue

    // Younger leaves may cover a stub, and its number would then seem to be theirs.
    if older.is_pinched {
      trace_blade(pen, older, picture.look)
      stroke_edged(pen, 0.004, neighbor_color)
    }
  }
}

// The leaf that's on top at one of the canvas's pixels. The pen has to be as `fresh_pen` left it.
pub fn leaf_at(pen: Pen, picture: Picture, pixel: Point) -> Size? {
  for blade in reverse picture.rosette.blades {
    trace_blade(pen, blade, picture.look)
    if pen.is_point_in_path(pixel.x, pixel.y) { return blade.index }
  }

  none
}

pub fn paint_soil(pen: Pen) {
  middle = Point { x: 0.0, y: 0.0 }
  disc(pen, Point { x: 0.02, y: 0.035 }, 0.9, "rgb(0 0 0 / 0.25)")
  disc(pen, middle, 0.89, "#c8714c")
  disc(pen, middle, 0.83, "#8f4a30")
  disc(pen, middle, 0.81, "#33261f")
  var rng = random.new(7)
  for _ in 0..420 {
    at = polar(360.0 * rng.float(), 0.78 * rng.float().sqrt())
    disc(pen, at, 0.008 + 0.018 * rng.float(), "hsl(28 16% {rng.between(18, 38)}%)")
  }
}

// An irregular plant's links run from dot to dot, so that its forks and dead ends show.
fn paint_tangle(pen: Pen, rosette: Rosette, links: [Link]) {
  var ends = List<Blade>()
  pen.begin_path()
  for link in links {
    from = rosette.blade(link.from) else continue
    to = rosette.blade(link.to) else continue
    trace_chord(pen, from.middle(), to.middle(), link.degrees)
    ends.extend([from, to])
  }

  stroke_edged(pen, 0.004, chalk)

  // The dots are smaller at the heart, where the leaves are close together.
  for blade in ends {
    radius = 0.005 + 0.012 * blade.length.sqrt()
    disc(pen, blade.middle(), radius + 0.004, ink)
    disc(pen, blade.middle(), radius, chalk)
  }
}

// A line that's all but straight, unless its ends are nearly opposite. Then it bows to one side, to
// miss the dots that lie between them.
fn trace_chord(pen: Pen, from: Point, to: Point, degrees: Int) {
  bow = 0.4 * (F64(degrees) / 180.0).pow(5.0)
  pen.move_to(from.x, from.y)
  pen.quadratic_curve_to(
    (from.x + to.x) / 2.0 + bow * (to.y - from.y),
    (from.y + to.y) / 2.0 - bow * (to.x - from.x),
    to.x,
    to.y,
  )
}

fn paint_curve(pen: Pen, rosette: Rosette, curve: Curve, look: Look) {
  pen.begin_path()
  for link in curve.links { trace_link(pen, rosette, link) }

  match curve.kind {
    :family(order) => stroke_edged(pen, 0.011, family_color(order, look))
    :numbered => stroke_edged(pen, 0.007, chalk)
    :rank => stroke_edged(pen, 0.018, rank_color(look))
  }
}

// A link curves round the heart of the rosette, as it does round the stem.
fn trace_link(pen: Pen, rosette: Rosette, link: Link) {
  inner = rosette.blade(link.from) else return
  outer = rosette.blade(link.to) else return
  sweep = F64(link.degrees)
  steps = 2 + link.degrees.abs() / 5
  pen.move_to(inner.middle().x, inner.middle().y)
  for step in 1..=steps {
    part = F64(step) / F64(steps)
    point =
      polar(inner.degrees + sweep * part, inner.reach() + (outer.reach() - inner.reach()) * part)
    pen.line_to(point.x, point.y)
  }
}
