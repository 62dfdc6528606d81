// Paints one week's fallen leaves side by side, each in a column of its own.
import browser
import ../crowding { Bud, Leaf }
import ../look { Look }
import ../rosette { Blade }
import ../stem { beats_in_week }
import ./leaves { paint_blade }

// These are in the canvas's pixels.
const column_width = 52
const margin = 10
const least_height = 64
const full_length = 130.0

pub const row_width = beats_in_week * column_width

// Buds differ tenfold, but a tenth can change a cutting's pattern. So length goes by the logarithm,
// and a step in size shows as well among small leaves as among large ones.
fn length_of(bud: Bud) -> F64 { (F64(bud) / 180.0).ln() / 3.0 }

pub fn row_height(leaves: [Leaf]) -> Int {
  longest = leaves.map(leaf => length_of(leaf.bud)).max() else panic("a row has a leaf")
  pixels = (longest * full_length).round().to_int() else panic("a bud has a size")
  max(least_height, pixels + 2 * margin)
}

pub fn paint_row(canvas: HTMLCanvasElement, leaves: [Leaf], look: Look) {
  pen = canvas.get_context("2d") else return
  for column, leaf in leaves {
    length = length_of(leaf.bud)
    pen.reset_transform()
    pen.translate((F64(column) + 0.5) * F64(column_width), F64(canvas.height) - F64(margin))
    pen.scale(full_length, full_length)
    half_width = min(0.27 * length, 0.17)
    paint_blade(pen, Blade { index: column, degrees: 0.0, length, half_width, depth: 1.0 }, look)
  }
}
