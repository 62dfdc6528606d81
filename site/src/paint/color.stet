// Colors that can be mixed before they're handed to the canvas.

// Each part runs from 0 to 255.
pub data Color { red: F64, green: F64, blue: F64 }
pub Color is vector

// The hue is in degrees, and the others are percentages, as in CSS.
pub fn hsl(hue: F64, saturation: F64, lightness: F64) -> Color {
  level = lightness / 100.0
  swing = saturation / 100.0 * min(level, 1.0 - level)
  Color {
    red: 255.0 * (level - swing * wave(hue, 0.0)),
    green: 255.0 * (level - swing * wave(hue, 8.0)),
    blue: 255.0 * (level - swing * wave(hue, 4.0)),
  }
}

fn wave(hue: F64, offset: F64) -> F64 {
  sector = (offset + hue / 30.0).floor_mod(12.0)
  min(sector - 3.0, 9.0 - sector).clamp(-1.0, 1.0)
}

pub fn Color.toward(self, other: Color, part: F64) -> Color {
  self + (other - self) * min(part, 1.0)
}

pub fn Color.css(self) -> Text { "rgb({@red.round()} {@green.round()} {@blue.round()})" }

expect hsl(120.0, 100.0, 50.0).css() == "rgb(0 255 0)"
expect hsl(210.0, 50.0, 40.0).css() == "rgb(51 102 153)"
