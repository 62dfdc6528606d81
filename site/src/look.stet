// The color and shape that a plant's genes and light give its leaves.
import ./care { Light }
import ./genes { Genes }

// `blush` and `point` run from 0 to 1.
pub data Look { hue: F64, saturation: F64, blush: F64, point: F64 }

const hues = [78.0, 96.0, 122.0, 148.0, 168.0, 192.0, 226.0, 278.0, 326.0]
const saturations = [52.0, 44.0, 34.0, 32.0, 30.0, 30.0, 24.0, 20.0, 28.0]

table tan(light: Light) -> F64 {
  :shade    => 0.25
  :bright   => 0.65
  :full_sun => 1.0
}

pub fn Look.new(genes: Genes, light: Light) -> Look {
  Look {
    hue: hues[genes.color - 1],
    saturation: saturations[genes.color - 1],
    blush: F64(genes.blush) / 9.0 * tan(light),
    point: F64(genes.point - 1) / 8.0,
  }
}

pub fn Look.is_purple(self) -> Bool { @hue >= 200.0 }
