// Paints the flowers that a plant has after a year.
import browser
import ../genes { Genes }
import ../point { Point, polar }
import ./color { hsl }
import ./leaves { outline }
import ./marks { disc }
import ./pen { Pen }

// `blush` is how far the deep color runs up a petal. It and `point` run from 0 to 1.
data Flower { hue: F64, blush: F64, point: F64, petal_count: Int }

// Each stands out from the leaves that the same gene gives.
const hues = [352.0, 325.0, 285.0, 255.0, 10.0, 28.0, 340.0, 46.0, 205.0]

fn Flower.new(genes: Genes) -> Flower {
  Flower {
    hue: hues[genes.color - 1],
    blush: F64(genes.blush - 1) / 8.0,
    point: F64(genes.point - 1) / 8.0,
    // Small buds pack in more petals, as they do spirals.
    petal_count: 13 - genes.bud,
  }
}

// From above, the stalk comes out from under the leaves, and flowers beyond the longest of them.
pub fn paint_in_corner(pen: Pen, genes: Genes) {
  for (x, y, radius) in [(0.55, -0.98, 0.1), (0.98, -0.55, 0.1), (0.87, -0.87, 0.21)] {
    at = Point { x, y }
    paint_stalk(pen, Point { x: 0.0, y: 0.0 }, Point { x: 0.72, y: -0.68 }, at, 0.018)
    paint_bloom(pen, Flower(genes), at, radius)
  }
}

// From the side, the stalk arches over the rosette. `squash` is how much the pen has flattened
// that.
pub fn paint_overhead(pen: Pen, genes: Genes, squash: F64) {
  pen.save()
  pen.scale(1.0, 1.0 / squash)
  paint_stalk(
    pen,
    Point { x: 0.0, y: -0.18 },
    Point { x: 0.0, y: -1.0 },
    Point { x: 0.7, y: -0.78 },
    0.035,
  )
  for (x, y, radius) in [(0.1, -0.66, 0.13), (0.35, -0.83, 0.16), (0.72, -0.77, 0.22)] {
    paint_bloom(pen, Flower(genes), Point { x, y }, radius)
  }

  pen.restore()
}

fn paint_stalk(pen: Pen, from: Point, bend: Point, to: Point, width: F64) {
  pen.begin_path()
  pen.move_to(from.x, from.y)
  pen.quadratic_curve_to(bend.x, bend.y, to.x, to.y)
  pen.line_width = width
  pen.stroke_style = "#d9818a"
  pen.stroke()
}

fn paint_bloom(pen: Pen, flower: Flower, at: Point, radius: F64) {
  pen.save()
  pen.translate(at.x, at.y)
  pen.scale(radius, radius)
  apart = 360.0 / F64(flower.petal_count)
  for petal in 0..flower.petal_count { paint_petal(pen, flower, apart * F64(petal)) }

  disc(pen, Point { x: 0.0, y: 0.0 }, 0.16, "#ffd45e")
  for stamen in 0..flower.petal_count {
    disc(pen, polar(apart * F64(stamen), 0.27), 0.045, "#fff6cf")
  }

  pen.restore()
}

fn paint_petal(pen: Pen, flower: Flower, degrees: F64) {
  pen.save()
  pen.rotate((degrees - 90.0).to_radians())
  gradient = pen.create_linear_gradient(0, 0, 1, 0)
  gradient.add_color_stop(0.1, hsl(flower.hue, 80.0, 38.0).css())
  gradient.add_color_stop(0.35 + 0.4 * flower.blush, hsl(flower.hue, 90.0, 62.0).css())
  gradient.add_color_stop(1, hsl(flower.hue, 95.0, 92.0 - 22.0 * flower.blush).css())
  outline(pen, 1.0, min(1.9 / F64(flower.petal_count), 0.36), flower.point)
  pen.fill_style = gradient
  pen.fill()
  pen.line_width = 0.03
  pen.stroke_style = hsl(flower.hue, 60.0, 36.0).css()
  pen.stroke()
  pen.restore()
}
