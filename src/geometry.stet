// Points and lines on the cloth. y grows downward, and angles are degrees clockwise.

pub data Point { x: F64, y: F64 }
pub Point is vector

pub type Line = List<Point>

pub fn point(x: F64, y: F64) -> Point { Point { x, y } }

pub fn Point.length(self) -> F64 { (@x * @x + @y * @y).sqrt() }

pub fn Point.turned(self, angle: F64) -> Point {
  sin = angle.to_radians().sin()
  cos = angle.to_radians().cos()
  point(@x * cos - @y * sin, @x * sin + @y * cos)
}

pub fn line(points: [(F64, F64)]) -> Line { points.map(((x, y)) => point(x, y)) }

// Where a rigid shape lies: it's turned about its own origin, and that is put at `at`.
pub data Pose { at: Point, angle: F64 = 0.0 }

pub fn Pose.apply(self, local: Point) -> Point { @at + local.turned(@angle) }

pub data Bounds { low: Point, high: Point }

pub fn Bounds.around(points: [Point]) -> Bounds {
  require not points.is_empty()

  var low = points[0], high = points[0]
  for each in points {
    low = point(min(low.x, each.x), min(low.y, each.y))
    high = point(max(high.x, each.x), max(high.y, each.y))
  }

  Bounds { low, high }
}

pub fn Bounds.corners(self) -> Line {
  [@low, point(@high.x, @low.y), @high, point(@low.x, @high.y)]
}

expect (point(0, -2).turned(90) - point(2, 0)).length() < 1e-9
expect Bounds.around(line([(3, 1), (-1, 4)])) == Bounds { low: point(-1, 1), high: point(3, 4) }
