// A small picture of a plant from above.
import browser
import ../care { Light }
import ../crowding { Leaf }
import ../genes { Genes }
import ../paint/leaves { Look, fresh_pen, paint_rosette }
import ../rosette { Rosette }

pub view Portrait(leaves: [Leaf], genes: Genes, light: Light) {
  var canvas: HTMLCanvasElement? = none

  task paint {
    restart on @canvas, leaves, genes, light

    pen = fresh_pen(@canvas else return, 1.05) else return
    newest = leaves.last() else return
    paint_rosette(pen, Rosette(leaves, F64(newest.height)), Look(genes, light))
  }

  <canvas width="300" height="300" aria-hidden="true" on.mount={@canvas = element}></canvas>
}
