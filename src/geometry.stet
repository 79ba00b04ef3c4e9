// Points and lines on the cloth. y grows downward, and angles are degrees clockwise.

pub data Point { x: F64, y: F64 }
pub Point is vector

pub type Line = List<Point>

pub fn point(x: F64, y: F64) -> Point { Point { x, y } }

pub fn Point.length(self) -> F64 { (@x * @x + @y * @y).sqrt() }

pub fn Point.turned(self, angle: F64) -> Point {
  sin = angle.to_radians().sin()
  cos = angle.to_radians().cos()
  point(@x * cos - @y * sin, @x * sin + @y * cos)
}

// Coordinates are printed as whole tenths, which is short and lets relative steps add up exactly.
pub const tenths = 10

pub fn units(length: F64) -> Int {
  (length * F64(tenths) + 0.5).floor().to_int() else panic("a coordinate is finite")
}

// Returns where the point is printed.
pub fn Point.snapped(self) -> Point { point(F64(units(@x)), F64(units(@y))) / F64(tenths) }

pub fn line(points: [(F64, F64)]) -> Line { points.map(((x, y)) => point(x, y)) }

pub fn mix(from: Point, to: Point, share: F64) -> Point { from + (to - from) * share }

// Joins the points that `at` gives as its argument goes from 0 to 1.
pub fn traced(steps: Size, at: fn(F64) -> Point) -> Line {
  List.filled_by(steps + 1, i => at(F64(i) / F64(steps)))
}

pub fn circle(center: Point, radius: F64) -> Line {
  traced(20, t => center + point(0, -radius).turned(360 * t))
}

// Rounds off a closed outline, by cutting its corners three times.
pub fn rounded(take outline: Line) -> Line {
  for _ in 0..3 {
    var beveled = Line()
    for i, corner in outline {
      next = outline[(i + 1) % outline.size]
      beveled.extend([mix(corner, next, 0.25), mix(corner, next, 0.75)])
    }

    outline = beveled
  }

  outline
}

// A cubic Bézier curve.
pub data Curve { from: Point, pull: Point, push: Point, to: Point }

pub fn Curve.at(self, t: F64) -> Point {
  u = 1 - t
  @from * (u * u * u) + @pull * (3 * u * u * t) + @push * (3 * u * t * t) + @to * (t * t * t)
}

pub fn Curve.line(self) -> Line { traced(24, t => @at(t)) }

// Where a rigid shape lies: it's turned about its own origin, and that is put at `at`.
pub data Pose { at: Point, angle: F64 = 0.0 }

pub fn Pose.apply(self, local: Point) -> Point { @at + local.turned(@angle) }

pub data Bounds { low: Point, high: Point }

pub fn Bounds.around(points: [Point]) -> Bounds {
  require not points.is_empty()

  var low = points[0], high = points[0]
  for each in points {
    low = point(min(low.x, each.x), min(low.y, each.y))
    high = point(max(high.x, each.x), max(high.y, each.y))
  }

  Bounds { low, high }
}

pub fn Bounds.corners(self) -> Line {
  [@low, point(@high.x, @low.y), @high, point(@low.x, @high.y)]
}

expect (point(0, -2).turned(90) - point(2, 0)).length() < 1e-9
expect Bounds.around(line([(3, 1), (-1, 4)])) == Bounds { low: point(-1, 1), high: point(3, 4) }
