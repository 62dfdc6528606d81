// A small picture of a plant from above.
import browser
import ../care { Light }
import ../crowding { Leaf }
import ../genes { Genes }
import ../look { Look }
import ../paint/flowers
import ../paint/leaves { paint_rosette }
import ../paint/pen { fresh_pen }
import ../rosette { Rosette }
import ./canvas { Canvas }

pub view Portrait(leaves: [Leaf], genes: Genes, light: Light, is_in_flower: Bool = false) {
  fn paint(surface: HTMLCanvasElement) {
    pen = fresh_pen(surface, if is_in_flower { 1.1 } else { 1.05 }) else return
    newest = leaves.last() else return
    if is_in_flower { flowers.paint_in_corner(pen, genes) }
    paint_rosette(pen, Rosette(leaves, F64(newest.height)), Look(genes, light))
  }

  <Canvas
    class="portrait"
    width="300"
    height="300"
    aria-hidden="true"
    shows={(leaves.list(), genes, light, is_in_flower)}
    on.paint={paint(value)}
  />
}
