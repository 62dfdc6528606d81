// Small marks that are drawn over a rosette.
import browser
import math { tau }
import ../badges { Badge, Subject, edge }
import ../point { Point, polar }
import ./pen { Pen }

pub const ink = "#16201b"
pub const chalk = "#fffaf0"
pub const neighbor_color = "#c5d3c8"

// A numbered spiral has this hue on its leaves and on its number's pointer.
pub fn spiral_hue(index: Size, family_size: Size) -> F64 {
  20.0 + 360.0 * F64(index) / F64(family_size)
}

pub fn disc(pen: Pen, at: Point, radius: F64, color: Str) {
  pen.begin_path()
  pen.arc(at.x, at.y, radius, 0, tau)
  pen.fill_style = color
  pen.fill()
}

// Strokes the pen's path with a dark edge, so that it shows on a leaf of any color.
pub fn stroke_edged(pen: Pen, width: F64, color: Str) {
  pen.line_width = width + 0.009
  pen.stroke_style = "rgb(12 20 16 / 0.55)"
  pen.stroke()
  pen.line_width = width
  pen.stroke_style = color
  pen.stroke()
}

pub fn paint_badges(pen: Pen, badges: [Badge]) {
  for badge in badges {
    if badge.at != badge.target { paint_pointer(pen, badge) }
  }

  for badge in badges { paint_badge(pen, badge) }
}

fn disc_color(subject: Subject) -> Str {
  if subject == :neighbor { neighbor_color } else { chalk }
}

fn pointer_color(subject: Subject) -> Text {
  :spiral(index, family_size) = subject else return disc_color(subject)
  "hsl({spiral_hue(index, family_size)} 85% 60%)"
}

// It ends in a dot, which shows where it stops and a spiral's line begins.
fn paint_pointer(pen: Pen, badge: Badge) {
  color = pointer_color(badge.subject)
  pen.begin_path()
  pen.move_to(badge.at.x, badge.at.y)
  pen.line_to(badge.target.x, badge.target.y)
  for (width, style) in [(0.013, ink), (0.006, color[..])] {
    pen.line_width = width
    pen.stroke_style = style
    pen.stroke()
  }

  disc(pen, badge.target, 0.011, ink)
  disc(pen, badge.target, 0.008, color)
}

fn paint_badge(pen: Pen, badge: Badge) {
  disc(pen, badge.at, badge.radius + edge, ink)
  disc(pen, badge.at, badge.radius, disc_color(badge.subject))

  // Browsers won't set type at a fraction of a pixel, so it's set large and scaled down.
  pen.save()
  pen.translate(badge.at.x, badge.at.y)
  pen.scale(badge.radius / 20.0, badge.radius / 20.0)
  pen.font = if badge.number < 100 { "bold 24px sans-serif" } else { "bold 19px sans-serif" }
  pen.text_align = :center
  pen.text_baseline = :middle
  pen.fill_style = ink
  pen.fill_text("{badge.number}", 0, 1.5)
  pen.restore()
}

// A red diamond, for where a line meets a pinched leaf. If a badge is there, it goes at the badge's
// edge, so that both can be seen.
pub fn paint_pinch_mark(pen: Pen, place: Point, radius: F64, badges: [Badge]) {
  var at = place
  for badge in badges {
    (room, away) = (badge.radius + 0.7 * radius, at - badge.at)
    if away.distance() < room { at = badge.at + polar(away.degrees(), room) }
  }

  pen.begin_path()
  for degrees in 0..360 by 90 {
    corner = at + polar(F64(degrees), radius)
    pen.line_to(corner.x, corner.y)
  }

  pen.close_path()
  stroke_edged(pen, 0.008, chalk)
  pen.fill_style = "#e0301e"
  pen.fill()
}
