// Tests the rules in NOTES.md on the cloth that's printed. Each part is found by how it looks and
// moves, and times are written out, so that these tests don't follow a slip in the code.
import ./cuts { Cut, Hand }
import ./geometry { Bounds, Line, Point, point }
import ./scene { Scene, box_of, points_in, spread_over }
import ./viewer { Block, Hue, Print, Shape }

fn is_patch(block: Block) -> Bool { block.motions() == [:slide, :turn] }

// From eight in the morning, round the end of the loop, to three at night.
type AtHome = Int where 27_500 <= it <= 75_000

// Patches overlap in the ornament. Of 1,500 seeds, the most hidden one showed about a third.
test "at least a quarter of every patch can be seen by day" (seed: u64, moment: AtHome) {
  set_time_limit(120s)
  (print, ms) = (Print(seed), moment % 60_000)
  view = Scene(print, ms)
  expect print.blocks.count(is_patch) > 200
  for i, block in print.blocks {
    if is_patch(block) { expect view.share_seen(i, block.shapes(ms)[0]) >= 0.25 }
  }
}

// From five until six in the morning.
type BeforeDawn = Int where 20_000 <= it <= 22_500

fn perimeter(outline: Line) -> F64 {
  var length = 0.0
  for i, at in outline { length += (outline[(i + 1) % outline.size] - at).length() }
  length
}

// A patch at one moment. Left and right fronds aren't told apart.
data Piece { cut: Cut, shape: Shape, box: Bounds, block: Size }

fn pieces(print: Print, ms: Int) -> List<Piece> {
  hand = Hand { leaf: :smooth, bow: 20, carving: :ring }
  samples = Cut.all.filter(cut => cut != :right_frond).map(cut => (cut, hand.outline(cut)))
  var found = List<Piece>()
  for i, block in print.blocks {
    if not is_patch(block) { continue }
    shape = copy block.shapes(ms)[0]
    alike = samples.filter(((_, outline)) => outline.size == shape.points.size)
    nearest = alike.min_by(((_, outline)) => (perimeter(outline) - perimeter(shape.points)).abs())
    cut = nearest?.0 else panic("a patch is of no known cut")
    found.push(Piece { cut, shape, box: box_of([shape]), block: i })
  }

  found
}

fn box_around(parts: [Piece]) -> Bounds { box_of(parts.map(piece => piece.shape)) }

fn Scene.share_of(self, hue: Hue, points: [Point]) -> F64 {
  F64(points.count(at => @color(at).hue() == hue)) / F64(points.size)
}

fn area(low: Point, high: Point) -> Line { spread_over(Bounds { low, high }) }

// Whether most of what the pieces cover shows in this hue.
fn Scene.shows(self, hue: Hue, parts: [Piece]) -> Bool {
  @share_of(hue, parts.flat_map(piece => points_in(piece.shape))) > 0.5
}

test "for the hour before dawn, every patch stands still in one place" (seed: u64, ms: BeforeDawn) {
  set_time_limit(120s)
  print = Print(seed)
  oasis = pieces(print, ms)
  expect oasis == pieces(print, 20_000) and oasis == pieces(print, 22_500)
  box = box_around(oasis)
  expect 0 < box.low.x and box.high.x < 1100 and 350 < box.low.y and box.high.y < 1000
}

test "the oasis has a doorway that's lit, in a wall" (seed: u64, ms: BeforeDawn) {
  set_time_limit(120s)
  print = Print(seed)
  view = Scene(print, ms)
  door = box_around(pieces(print, ms).filter(piece => piece.cut is :square | :disk))
  size = door.high - door.low
  expect size.x < 50 and 2 * size.x < size.y < 3 * size.x
  expect view.share_of(:glow, area(door.low, door.high)) > 0.75

  // The wall shows on both sides of the door's frame, and the light falls on the sand in front.
  for x in [door.low.x - 30, door.high.x + 12] {
    expect view.share_of(:rose, area(point(x, door.high.y - 80), point(x + 18, door.high.y))) > 0.5
  }

  expect view.share_of(:glow, area(point(door.low.x, door.high.y + 5), door.high + point(0, 45)))
    > 0.5
}

test "the oasis has a well, with a bucket that hangs from a hoist" (seed: u64, ms: BeforeDawn) {
  set_time_limit(120s)
  print = Print(seed)
  (view, oasis) = (Scene(print, ms), pieces(print, ms))
  [wall, hoist, bucket] = [(Cut.stone, Hue.rose), (:rod, :ochre), (:stud, :green)].map(
    ((cut, hue)) => {
      parts = oasis.filter(piece => piece.cut == cut)
      expect view.shows(hue, parts)
      box_around(parts)
    }
  ) else panic("there are three")

  expect wall.high.x - wall.low.x < 130
  expect wall.low.x < hoist.low.x < bucket.low.x and bucket.high.x < hoist.high.x < wall.high.x
  expect hoist.low.y < bucket.low.y and bucket.high.y < wall.low.y < hoist.high.y
}

fn touch(a: Bounds, b: Bounds) -> Bool {
  a.low.x <= b.high.x and b.low.x <= a.high.x and a.low.y <= b.high.y and b.low.y <= a.high.y
}

// Follows the cups down from a point, for as long as each touches the one before.
fn trunk_below(top: Point, cups: [Piece]) -> List<Piece> {
  var reached = Bounds { low: top, high: top }, trunk = List<Piece>()
  for cup in cups.sorted_by(each => each.box.high.y) {
    if touch(cup.box, reached) {
      reached = cup.box
      trunk.push(cup)
    }
  }

  trunk
}

test "the oasis has palms, each with a green crown and a trunk down to the road" (
  seed: u64,
  ms: BeforeDawn,
) {
  set_time_limit(120s)
  print = Print(seed)
  (view, oasis) = (Scene(print, ms), pieces(print, ms))
  cups = oasis.filter(piece => piece.cut == :cup)

  // A frond's outline begins at its stalk.
  fronds = oasis.filter(piece => piece.cut == :left_frond)
  crowns = fronds.group_by(frond => "{frond.shape.points[0]}").values()
  expect crowns.size >= 3
  for crown in crowns {
    trunk = trunk_below(crown[0].shape.points[0], cups)
    expect crown.size >= 6 and view.shows(:green, crown)
    expect box_around(trunk).high.y > 830 and view.shows(:ochre, trunk)
  }
}
