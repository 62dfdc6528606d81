// Watering and light, and how they alter what a plant has inherited.
import json { Json }
import ./genes { Genes }
import ./stem { Pace }

// The numbers are percentages of the inherited bud size and speed.
pub table Water | label: Str | bud: Int | speed: Int {
  sparse        | "Sparse"   | 94       | 70
  steady        | "Steady"   | 100      | 100
  generous      | "Generous" | 106      | 130
}

pub Water is Json

pub table Light | label: Str | phrase: Str    | bud: Int | speed: Int {
  shade         | "Shade"    | "shade"        | 130      | 108
  bright        | "Bright"   | "bright light" | 100      | 100
  full_sun      | "Full sun" | "full sun"     | 78       | 94
}

pub Light is Json

pub data Care { water: Water = :steady, light: Light = :bright }
pub Care is Json

// What each level of the two genes gives, with steady water and bright light.
const inherited_buds = [480, 600, 760, 960, 1220, 1560, 2000, 2560, 3300]
const inherited_speeds = [30, 37, 44, 52, 60, 69, 78, 88, 100]

pub fn pace(genes: Genes, care: Care) -> Pace {
  Pace {
    bud: inherited_buds[genes.bud - 1] * care.water.bud * care.light.bud / 10_000,
    speed: inherited_speeds[genes.speed - 1] * care.water.speed * care.light.speed / 10_000,
  }
}
