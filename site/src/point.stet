// Places in a picture of a rosette, measured from its heart.

pub data Point { x: F64, y: F64 }
pub Point is vector

// 0° is straight up, and y runs down the screen, so degrees run clockwise.
pub fn polar(degrees: F64, radius: F64) -> Point {
  Point { x: radius * degrees.to_radians().sin(), y: -radius * degrees.to_radians().cos() }
}

// These two undo `polar`.
pub fn Point.degrees(self) -> F64 { @x.atan2(-@y).to_degrees() }
pub fn Point.distance(self) -> F64 { @x.hypot(@y) }
