// The seasons are only scenery. They change nothing about how a plant grows.

pub table Season | label: Str | sky: Str | haze: Str | far_hills: Str | near_hills: Str
    | trees: Str {
  spring | "Spring" | "#b5dcee" | "#fdf3e1" | "#c5ddd0" | "#c3dba8" | "#f4cbd5"
  summer | "Summer" | "#9fd2ee" | "#fff4d2" | "#bcd8cd" | "#c4d69c" | "#a3c497"
  autumn | "Autumn" | "#c3d8e3" | "#ffe6c4" | "#dcd0bd" | "#e3cd98" | "#e8ab76"
  winter | "Winter" | "#c4d0e2" | "#f6eef0" | "#d9e0ec" | "#f7f9fc" | "#b3c4c6"
}

pub fn season_of(week: Int) -> Season { Season.all[week.floor_mod(52) / 13] }

pub fn year_of(week: Int) -> Int { week / 52 + 1 }
