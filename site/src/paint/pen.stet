// What every painter draws with.
import browser

pub type Pen = CanvasRenderingContext2D

// Wipes a square canvas, and puts the origin at its middle, with `half` units to each edge.
pub fn fresh_pen(canvas: HTMLCanvasElement, half: F64) -> Pen? {
  pen = try canvas.get_context("2d")
  size = F64(canvas.width)
  pen.reset_transform()
  pen.clear_rect(0, 0, size, size)
  pen.translate(size / 2.0, size / 2.0)
  pen.scale(size / 2.0 / half, size / 2.0 / half)
  pen.line_join = :round
  pen.line_cap = :round
  pen
}
