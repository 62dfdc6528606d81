// Small marks that are drawn over a rosette.
import browser
import math { tau }
import ../rosette { Point }
import ./leaves { Pen }

pub const ink = "#16201b"
pub const chalk = "#fffaf0"

pub fn disc(pen: Pen, at: Point, radius: F64, color: Str) {
  pen.begin_path()
  pen.arc(at.x, at.y, radius, 0, tau)
  pen.fill_style = color
  pen.fill()
}

// Strokes the pen's path with a dark edge, so that it shows on a leaf of any color.
pub fn stroke_edged(pen: Pen, width: F64, color: Str) {
  pen.line_width = width + 0.009
  pen.stroke_style = "rgb(12 20 16 / 0.55)"
  pen.stroke()
  pen.line_width = width
  pen.stroke_style = color
  pen.stroke()
}

// A number in a colored disc.
pub fn badge(pen: Pen, at: Point, number: Int, color: Str, radius: F64 = 0.046) {
  disc(pen, at, radius + 0.006, ink)
  disc(pen, at, radius, color)

  // Browsers won't set type at a fraction of a pixel, so it's set large and scaled down.
  pen.save()
  pen.translate(at.x, at.y)
  pen.scale(radius / 20.0, radius / 20.0)
  pen.font = if number < 100 { "bold 24px sans-serif" } else { "bold 19px sans-serif" }
  pen.text_align = :center
  pen.text_baseline = :middle
  pen.fill_style = ink
  pen.fill_text("{number}", 0, 1.5)
  pen.restore()
}
