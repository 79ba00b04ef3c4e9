// Works out what can be seen on a printed cloth at one moment.
import ./geometry { Bounds, Line, Point, point }
import ./viewer { Color, Hue, Ink, Print, Shape }

// One impression of a shape. `stamp` says which of the print's stamps it's from.
type Mark { shape: Shape, stamp: Size, box: Bounds }

// Each square of the picture lists the marks that may reach it, from the lowest to the highest.
pub type Scene {
  size: Point,
  ground: Color,
  marks: List<Mark>,
  squares: Map<(Int, Int), List<Size>>,
}

fn square(length: F64) -> Int {
  (length / 50).floor().to_int() else panic("a length is finite")
}

pub fn Scene.new(print: Print, ms: Int) -> Scene {
  var scene = Scene { size: print.size, ground: print.ground, marks: [], squares: Map() }
  for i, stamp in print.stamps {
    shapes = stamp.shapes(ms)
    for offset in stamp.offsets {
      for shape in shapes { scene.add(shape, print.origin + offset, i) }
    }
  }

  scene
}

fn Scene.add(edit self, shape: Shape, offset: Point, stamp: Size) {
  moved = Shape { ink: shape.ink, points: shape.points.map(at => at + offset) }
  box = box_of([moved])
  for x in square(max(box.low.x, 0))..=square(min(box.high.x, @size.x)) {
    for y in square(max(box.low.y, 0))..=square(min(box.high.y, @size.y)) {
      @squares.get_or_insert((x, y), []).push(@marks.size)
    }
  }

  @marks.push(Mark { shape: moved, stamp, box })
}

pub fn box_of(shapes: [Shape]) -> Bounds {
  Bounds.around(shapes.flat_map(shape => {
    (bare, spread) = (Bounds.around(shape.points), (shape.ink.width else 0) / 2)
    [bare.low - point(spread, spread), bare.high + point(spread, spread)]
  }))
}

pub fn middle(shape: Shape) -> Point {
  box = box_of([shape])
  (box.low + box.high) / 2
}

pub fn touch(a: Bounds, b: Bounds) -> Bool {
  a.low.x <= b.high.x and b.low.x <= a.high.x and a.low.y <= b.high.y and b.low.y <= a.high.y
}

fn distance_to_segment(at: Point, from: Point, to: Point) -> F64 {
  (along, off) = (to - from, at - from)
  squared = along.x * along.x + along.y * along.y
  share = if squared == 0 { 0.0 } else { (off.x * along.x + off.y * along.y) / squared }
  (off - along * share.clamp(0, 1)).length()
}

fn dots(points: Line, pitch: F64) -> Line {
  var centers = Line(), ahead = 0.0
  for i in 1..points.size {
    step = points[i] - points[i - 1]
    while ahead < step.length() {
      centers.push(points[i - 1] + step * (ahead / step.length()))
      ahead += pitch
    }

    ahead -= step.length()
  }

  centers
}

// SVG fills the points that an outline winds around.
pub fn encloses(outline: Line, at: Point) -> Bool {
  var winding = 0, from = outline[outline.size - 1]
  for to in outline {
    if (from.y <= at.y) != (to.y <= at.y) {
      crossing = from.x + (to.x - from.x) * (at.y - from.y) / (to.y - from.y)
      if at.x < crossing {
        winding += if from.y < to.y { 1 } else { -1 }
      }
    }

    from = to
  }

  winding != 0
}

fn Mark.covers(self, at: Point) -> Bool {
  if not (@box.low.x <= at.x <= @box.high.x and @box.low.y <= at.y <= @box.high.y) { return false }
  points = @shape.points
  width = @shape.ink.width else return encloses(points, at)
  if @shape.ink.pitch is some(pitch) {
    return dots(points, pitch).any(center => (at - center).length() <= width / 2)
  }

  any i in 1..points.size {
    distance_to_segment(at, points[i - 1], points[i]) <= width / 2
  }
}

// Looks at the highest mark at a point, among those of the stamps before `below`. A point beyond an
// edge is looked for where it comes in at the other.
fn Scene.top(self, anywhere: Point, below: Int = Int.max_value()) -> (Color, Size?) {
  laps = point((anywhere.x / @size.x).floor(), (anywhere.y / @size.y).floor())
  at = anywhere - point(laps.x * @size.x, laps.y * @size.y)
  near = @squares.get((square(at.x), square(at.y))) else return (@ground, none)
  found = near.last_where(i => @marks[i].stamp < below and @marks[i].covers(at))
    else return (@ground, none)
  (@marks[found].shape.ink.color, @marks[found].stamp)
}

pub fn Scene.color(self, at: Point) -> Color { @top(at).0 }

// Returns how many of the points show in this hue, from 0 to 1.
pub fn Scene.share_of(self, hue: Hue, points: [Point]) -> F64 {
  F64(points.count(at => @color(at).hue() == hue)) / F64(points.size)
}

// Whether nothing at all is printed at a point.
pub fn Scene.is_bare(self, at: Point) -> Bool { @top(at).1 is none }

// Returns the `i`th point of a sequence that fills a box evenly, however early it's cut off.
fn scattered(box: Bounds, i: Int) -> Point {
  (x, y) = (0.5 + F64(i) * 0.7548776662, 0.5 + F64(i) * 0.5698402910)
  size = box.high - box.low
  box.low + point(size.x * (x - x.floor()), size.y * (y - y.floor()))
}

pub fn spread_over(box: Bounds) -> Line { List.filled_by(100, i => scattered(box, i)) }

pub fn points_between(low: Point, high: Point) -> Line { spread_over(Bounds { low, high }) }

// A thin shape gets as many points as any other, or a vein or two could seem to hide it.
pub fn points_in(shape: Shape) -> Line {
  var inside = Line()
  box = box_of([shape])
  for i in 0..10_000 {
    at = scattered(box, i)
    if encloses(shape.points, at) { inside.push(at) }
    if inside.size == 100 { return inside }
  }

  panic("a shape has next to no area")
}

// Returns how much of a stamp's filled shape can be seen. It's seen where the stamp is on top, and
// the cloth would be another color without it.
pub fn Scene.share_seen(self, stamp: Size, shape: Shape) -> F64 {
  inside = points_in(shape)
  seen = inside.count(at => {
    (color, top) = @top(at)
    top == stamp and color != @top(at, below: stamp).0
  })

  F64(seen) / F64(inside.size)
}

test "a shape isn't seen under another, or on its own color" {
  var scene = Scene { size: point(100, 100), ground: Color("ffffff"), marks: [], squares: Map() }
  shapes = [(0.0, "ff0000"), (20.0, "00ff00"), (30.0, "00ff00")].map(((left, digits)) => {
    box = Bounds { low: point(left, 0), high: point(left + 40, 40) }
    Shape { ink: Ink { color: Color(digits) }, points: box.corners() }
  })

  for i, shape in shapes { scene.add(shape, point(0, 0), i) }
  for i, share in [0.5, 0.25, 0.25] { expect (scene.share_seen(i, shapes[i]) - share).abs() < 0.02 }
  expect [10.0, 25.0, 80.0, 110.0].map(x => scene.color(point(x, 5)))
    == ["ff0000", "00ff00", "ffffff", "ff0000"].map(digits => Color(digits))
}

test "a thin shape on a slant gets its full number of points" {
  sliver = geometry.line([(0, 0), (2, 0), (52, 70), (50, 70)])
  expect points_in(Shape { ink: Ink { color: Color("ffffff") }, points: sliver }).size == 100
}
