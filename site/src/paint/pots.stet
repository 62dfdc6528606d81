// Paints a pot as it stands on the sill, in a canvas that's 2 units wide.
import browser
import math { tau }
import ../genes { Genes }
import ../look { Look }
import ../plant { lifespan }
import ../pot { Pot }
import ../rosette { Blade }
import ./flowers
import ./leaves { paint_blade, paint_rosette }
import ./pen { Pen, fresh_pen }

data Glaze { hue: Int, saturation: Int, lightness: Int }

fn Glaze.shade(self, lighter: Int) -> Text { "hsl({@hue} {@saturation}% {@lightness + lighter}%)" }

const terracotta = Glaze { hue: 17, saturation: 54, lightness: 54 }

const glazes = [
  Glaze { hue: 42, saturation: 58, lightness: 58 },
  terracotta,
  Glaze { hue: 38, saturation: 30, lightness: 82 },
  Glaze { hue: 208, saturation: 34, lightness: 44 },
  terracotta,
]

const rim_y = 0.16
const rim_radius = 0.58

pub fn paint_empty_pot(canvas: HTMLCanvasElement) {
  pen = fresh_pen(canvas, 1.0) else return
  pen.translate(0, 0.3)
  pen.scale(0.7, 0.7)
  paint_pot(pen, terracotta)
}

// `week` is the plant's own age, and has a fraction while it's growing.
pub fn paint_potted(canvas: HTMLCanvasElement, pot: Pot, week: F64) {
  pen = fresh_pen(canvas, 1.0) else return
  paint_pot(pen, glazes[pot.id.floor_mod(glazes.size)])
  look = Look(pot.plant.genes, pot.care.light)
  if pot.leaf_to_root() is not none { paint_fallen_leaf(pen, look) }

  // The rosette rises out of the pot as it grows, and is tilted toward the room.
  lift = 1.0 - (-week / 4.0).exp()
  pen.translate(0, rim_y - 0.23 * lift)
  pen.scale(0.92, 0.7)
  paint_rosette(pen, pot.rosette(pot.plant.age(), week), look, dome: 0.24 * lift)
  if week >= F64(lifespan) { flowers.paint_overhead(pen, pot.plant.genes, 0.7 / 0.92) }
}

fn paint_fallen_leaf(pen: Pen, look: Look) {
  pen.save()
  pen.translate(0.36, 0.96)
  pen.scale(1.0, 0.7)
  paint_blade(
    pen,
    Blade { index: 0, degrees: 72.0, length: 0.5, half_width: 0.13, depth: 1.0 },
    look,
  )
  pen.restore()
}

// A sprig of three leaves, which shows a seed's looks and gives nothing away about its pattern.
pub fn paint_sprig(canvas: HTMLCanvasElement, genes: Genes) {
  pen = fresh_pen(canvas, 0.56) else return
  pen.translate(0, 0.48)
  for (degrees, length) in [(-33.0, 0.8), (33.0, 0.8), (0.0, 1.0)] {
    blade = Blade { index: 0, degrees, length, half_width: 0.24 * length, depth: 0.0 }
    paint_blade(pen, blade, Look(genes, :full_sun))
  }
}

fn paint_pot(pen: Pen, glaze: Glaze) {
  oval(pen, 0.9, 0.56, 0.09, "rgb(50 25 10 / 0.25)")
  sheen = pen.create_linear_gradient(-rim_radius, 0, rim_radius, 0)
  sheen.add_color_stop(0, glaze.shade(-4))
  sheen.add_color_stop(0.3, glaze.shade(6))
  sheen.add_color_stop(1, glaze.shade(-16))
  pen.fill_style = sheen
  pen.begin_path()
  pen.move_to(-rim_radius + 0.02, rim_y)
  pen.line_to(-0.42, 0.84)
  pen.bezier_curve_to(-0.36, 1.0, 0.36, 1.0, 0.42, 0.84)
  pen.line_to(rim_radius - 0.02, rim_y)
  pen.fill()
  oval(pen, rim_y + 0.13, rim_radius - 0.04, 0.28, glaze.shade(-18))
  oval(pen, rim_y + 0.08, rim_radius, 0.3, glaze.shade(-2))
  oval(pen, rim_y, rim_radius + 0.01, 0.3, glaze.shade(9))
  oval(pen, rim_y + 0.01, rim_radius - 0.07, 0.24, "#3d2b22")
}

fn oval(pen: Pen, y: F64, half_width: F64, half_height: F64, color: Str) {
  pen.save()
  pen.translate(0, y)
  pen.scale(half_width, half_height)
  pen.begin_path()
  pen.arc(0, 0, 1, 0, tau)
  pen.fill_style = color
  pen.fill()
  pen.restore()
}
