// Paints a rosette in a circle of radius 1 round the pen's origin.
import browser
import math { tau }
import ../look { Look }
import ../rosette { Blade, Rosette, stub_length, stub_width }
import ./color { Color, hsl }
import ./pen { Pen }

fn flesh(look: Look, lightness: F64) -> Color { hsl(look.hue, look.saturation, lightness) }

// A rosette that's shown small, whose leaves need no fine detail. `dome` raises its heart, for a
// plant that's seen from the side.
pub fn paint_rosette(pen: Pen, rosette: Rosette, look: Look, dome: F64 = 0.0) {
  for blade in rosette.blades {
    pen.save()
    pen.translate(0, -dome * (1.0 - blade.length))
    aim_along(pen, blade)
    paint_shadow(pen, blade, look, 0.04, 0.26)
    paint_flesh(pen, blade, look)
    if blade.is_pinched { paint_cut_end(pen, blade, look) }
    pen.restore()
  }
}

// One leaf in full detail.
pub fn paint_blade(pen: Pen, blade: Blade, look: Look) {
  pen.save()
  aim_along(pen, blade)
  for spread in [0.018, 0.045] { paint_shadow(pen, blade, look, spread, 0.14) }

  paint_flesh(pen, blade, look)
  pen.line_width = 0.003 + 0.005 * blade.length
  pen.stroke_style = "hsl({look.hue} 40% 90% / 0.5)"
  pen.stroke()
  if blade.is_pinched { paint_cut_end(pen, blade, look) } else { paint_fold(pen, blade, look) }
  pen.restore()
}

fn aim_along(pen: Pen, blade: Blade) {
  pen.global_alpha = blade.opacity
  pen.rotate((blade.degrees - 90.0).to_radians())
}

// Makes a leaf's outline the pen's path.
pub fn trace_blade(pen: Pen, blade: Blade, look: Look) {
  pen.save()
  pen.rotate((blade.degrees - 90.0).to_radians())
  outline_blade(pen, blade, look)
  pen.restore()
}

fn outline_blade(pen: Pen, blade: Blade, look: Look, margin: F64 = 0.0) {
  if blade.is_pinched {
    outline_stub(pen, stub_length * blade.length + margin, stub_width * blade.half_width + margin)
  } else {
    outline(pen, blade.length + margin, blade.half_width + margin, look.point)
  }
}

// A stub's cut end is an oval, whose half-depth is this part of the stub's length.
const cut_depth = 0.07

fn outline_stub(pen: Pen, length: F64, half_width: F64) {
  (cut, depth) = ((1.0 - cut_depth) * length, cut_depth * length)
  pen.begin_path()
  pen.move_to(0, 0)
  pen.quadratic_curve_to(0.4 * cut, -0.8 * half_width, cut, -half_width)
  pen.ellipse(cut, 0, depth, half_width, 0, -tau / 4.0, tau / 4.0)
  pen.quadratic_curve_to(0.4 * cut, 0.8 * half_width, 0, 0)
  pen.close_path()
}

// The pale inside of the leaf shows, with a brown scar round it.
fn paint_cut_end(pen: Pen, blade: Blade, look: Look) {
  length = stub_length * blade.length
  depth = cut_depth * length
  pen.begin_path()
  pen.ellipse(length - depth, 0, depth, stub_width * blade.half_width, 0, 0, tau)
  pen.fill_style = flesh(look, 86.0).toward(cream, 0.5).css()
  pen.fill()
  pen.line_width = 0.004 + 0.006 * blade.length
  pen.stroke_style = "#7a4a2b"
  pen.stroke()
}

// A faint, larger outline makes a shadow far more cheaply than the canvas's own blur.
fn paint_shadow(pen: Pen, blade: Blade, look: Look, spread: F64, darkness: F64) {
  outline_blade(pen, blade, look, margin: spread * blade.length + 0.003)
  pen.fill_style = "hsl({look.hue} 50% 8% / {darkness})"
  pen.fill()
}

const cream = Color { red: 255.0, green: 218.0, blue: 184.0 }
const coral = Color { red: 250.0, green: 136.0, blue: 136.0 }
const crimson = Color { red: 214.0, green: 50.0, blue: 90.0 }

// A leaf is dark at its base, and blushes at its tip. Young ones are paler.
fn paint_flesh(pen: Pen, blade: Blade, look: Look) {
  youth = 12.0 * (1.0 - blade.length)
  blush = look.blush * (0.45 + 0.55 * blade.length)

  // A stub's colors are drawn in toward the stem, or it would be too dark to see against the soil.
  span = if blade.is_pinched { 1.2 * stub_length * blade.length } else { blade.length }
  gradient = pen.create_linear_gradient(0, 0, span, 0)
  gradient.add_color_stop(0.3, flesh(look, 20.0 + 2.0 * youth).css())
  gradient.add_color_stop(0.75, flesh(look, 50.0 + youth).css())
  gradient.add_color_stop(0.87, flesh(look, 60.0 + youth).toward(cream, 0.6 * blush).css())
  gradient.add_color_stop(0.94, flesh(look, 66.0 + youth).toward(coral, blush).css())
  gradient.add_color_stop(1, flesh(look, 70.0 + youth).toward(crimson, 1.4 * blush).css())
  outline_blade(pen, blade, look)
  pen.fill_style = gradient
  pen.fill()
}

// One half of each leaf is a little darker, as though it were folded along its middle.
fn paint_fold(pen: Pen, blade: Blade, look: Look) {
  pen.begin_path()
  trace_edge(pen, blade.length, blade.half_width, look.point)
  pen.quadratic_curve_to(0.7 * blade.length, 0.12 * blade.half_width, 0, 0)
  pen.fill_style = "hsl({look.hue} 40% 15% / 0.13)"
  pen.fill()
}

pub fn outline(pen: Pen, length: F64, half_width: F64, point: F64) {
  pen.begin_path()
  trace_edge(pen, length, half_width, point)
  widest = widest_at(length, point)
  pen.bezier_curve_to(
    length * (0.99 - 0.11 * point),
    -half_width * (0.7 - 0.45 * point),
    length * (0.88 - 0.08 * point),
    -half_width,
    widest,
    -half_width,
  )
  pen.bezier_curve_to(0.6 * widest, -half_width, 0.2 * widest, -0.5 * half_width, 0, 0)
  pen.close_path()
}

// One side of a leaf that points along x, from its base to its tip.
fn trace_edge(pen: Pen, length: F64, half_width: F64, point: F64) {
  widest = widest_at(length, point)
  pen.move_to(0, 0)
  pen.bezier_curve_to(0.2 * widest, 0.5 * half_width, 0.6 * widest, half_width, widest, half_width)
  pen.bezier_curve_to(
    length * (0.88 - 0.08 * point),
    half_width,
    length * (0.99 - 0.11 * point),
    half_width * (0.7 - 0.45 * point),
    length,
    0,
  )
}

fn widest_at(length: F64, point: F64) -> F64 { length * (0.72 - 0.1 * point) }
