// Paints the crowding that a leaf met round the growing tip, and the gap that it took.
import browser
import ../crowding { Angle }
import ../point { Point, polar }
import ./marks { chalk, disc }
import ./pen { Pen }

const tip_radius = 0.4

// `totals` has the crowding at each degree. The more crowded a place, the further out its ridge.
pub fn paint_tip(pen: Pen, totals: [Int], taken: Angle) {
  middle = Point { x: 0.0, y: 0.0 }
  disc(pen, middle, 1.0, "#1d2b24")
  trace_ridge(pen, totals)
  glow = pen.create_radial_gradient(0, 0, tip_radius, 0, 0, 0.92)
  glow.add_color_stop(0, "#f3c178")
  glow.add_color_stop(1, "#d9543f")
  pen.fill_style = glow
  pen.fill()
  disc(pen, middle, tip_radius, "#5c9c7c")
  bud = polar(F64(taken), tip_radius + 0.03)
  disc(pen, bud, 0.12, "#1d2b24")
  disc(pen, bud, 0.09, chalk)
}

// Crowding spans a huge range, so the ridge's height goes by its logarithm.
fn trace_ridge(pen: Pen, totals: [Int]) {
  levels = totals.map(total => F64(total + crowding.touch).ln())
  (least, most) = (levels.min() else 0.0, levels.max() else 0.0)
  pen.begin_path()
  for degrees, level in levels {
    point = polar(F64(degrees), tip_radius + 0.52 * (level - least) / max(most - least, 0.001))
    pen.line_to(point.x, point.y)
  }
}
