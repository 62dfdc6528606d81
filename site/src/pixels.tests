// Ways to read the canvases back, which the page tests share.
import test_tabs { BrowserTab, TestColor, css }
import ./picture { half_width }
import ./point { Point, polar }

// The middle of the close-up, and the middle of its largest flower.
pub const heart = Point { x: 0.0, y: 0.0 }
pub const bloom = Point { x: 0.87, y: -0.87 }

// The disc of a spiral's number, or of a picked leaf's.
pub const white = TestColor { r: 255, g: 250, b: 240, a: 255 }

pub fn is_painted(color: TestColor) -> Bool { color.a > 60 }

pub fn is_pinch_mark(color: TestColor) -> Bool { color.r > 190 and color.g < 90 and color.b < 80 }

// What's painted on one of the close-up's layers, at points in the rosette's own units.
pub fn colors_on(tab: BrowserTab, layer: Str, points: [Point]) -> List<TestColor> {
  half = tab.bounding_box(css(layer)).width / 2.0
  points.map(at => {
    tab.color_at(css(layer), half * (1.0 + at.x / half_width), half * (1.0 + at.y / half_width))
  })
}

pub fn color_on(tab: BrowserTab, layer: Str, at: Point) -> TestColor {
  colors_on(tab, layer, [at])[0]
}

// Evenly spaced points, going clockwise.
pub fn circle(center: Point, radius: F64, steps: Size = 360) -> List<Point> {
  List.filled_by(steps, step => center + polar(360.0 * F64(step) / F64(steps), radius))
}

// How many separate things of a wanted color are crossed, going once round a circle.
pub fn count_round(
  tab: BrowserTab,
  layer: Str,
  points: [Point],
  is_wanted: fn(TestColor) -> Bool,
) -> Int {
  hits = colors_on(tab, layer, points).map(color => is_wanted(color))
  List
    .filled_by(hits.size, i => hits[i] and not hits[(i + 1) % hits.size])
    .count(is_edge => is_edge)
}
