// Paints the view through the window. It's pale, so that the plants stand out against it.
import browser
import math { tau }
import random
import ../point { Point }
import ../season { Season, season_of }
import ./marks { disc }
import ./pen { Pen }

const width = 1600.0
const height = 190.0

pub fn paint(canvas: HTMLCanvasElement, week: Int) {
  pen = canvas.get_context("2d") else return
  season = season_of(week)
  paint_sky(pen, season, week)
  paint_hills(pen, 112.0, 1.0, season.far_hills)
  paint_trees(pen, season)
  paint_hills(pen, 152.0, 4.0, season.near_hills)
  pen.fill_style = "#fffaf0"
  for bar in 1..4 { pen.fill_rect(F64(bar) * width / 4.0 - 5.0, 0, 10, height) }
}

fn paint_sky(pen: Pen, season: Season, week: Int) {
  sky = pen.create_linear_gradient(0, 0, 0, 0.7 * height)
  sky.add_color_stop(0, season.sky)
  sky.add_color_stop(1, season.haze)
  pen.fill_style = sky
  pen.fill_rect(0, 0, width, height)

  // The sun is highest in the middle of summer.
  sun = Point { x: 1090.0, y: 62.0 - 20.0 * (tau * (F64(week) - 19.0) / 52.0).cos() }
  for radius in [56.0, 38.0] { disc(pen, sun, radius, "rgb(255 248 215 / 0.35)") }

  disc(pen, sun, 23.0, "#fff6cf")
  for cloud in 0..5 {
    x = F64((cloud * 383 + week * 9).floor_mod(1800) - 100)
    paint_cloud(pen, x, F64(38 + cloud * 37 % 34))
  }
}

fn paint_cloud(pen: Pen, x: F64, y: F64) {
  pen.begin_path()
  for (along, radius) in [(-40.0, 17.0), (-10.0, 28.0), (24.0, 21.0), (48.0, 12.0)] {
    pen.move_to(x + along, y)
    pen.arc(x + along, y, radius, tau / 2.0, tau)
  }

  pen.fill_style = "rgb(255 255 255 / 0.75)"
  pen.fill()
}

fn ridge(x: F64, level: F64, phase: F64) -> F64 {
  level + 13.0 * (x / 170.0 + phase).sin() + 5.0 * (x / 67.0 + 2.0 * phase).sin()
}

fn paint_hills(pen: Pen, level: F64, phase: F64, color: Str) {
  pen.begin_path()
  pen.move_to(0, height)
  for x in 0..=1600 by 10 { pen.line_to(F64(x), ridge(F64(x), level, phase)) }

  pen.line_to(width, height)
  pen.fill_style = color
  pen.fill()
}

fn paint_trees(pen: Pen, season: Season) {
  var rng = random.new(3)
  for _ in 0..46 {
    x = width * rng.float()
    disc(pen, Point { x, y: ridge(x, 147.0, 4.0) }, 8.0 + 10.0 * rng.float(), season.trees)
  }
}
