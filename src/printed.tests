// Tests the rules in NOTES.md on the cloth that's printed. Each part is found by how it looks and
// moves, and times are written out, so that these tests don't follow a slip in the code.
import ./cloth { Cloth }
import ./day { Time }
import ./geometry { Bounds, Line, Point, mix, point }
import ./layout { Dimensions }
import ./scene { Scene, box_of, encloses, middle, points_between, points_in, spread_over, touch }
import ./svg
import ./viewer { Hue, Print, Shape, Stamp }
import ./yardage { Repeats }
import ./printed/finders {
  BeforeDawn, Instant, hour_ms, is_on_the_dunes, is_outlines, is_patch, patches_at,
}

// From eight in the morning, round the end of the loop, to three at night.
type AtHome = Int where 27_500 <= it <= 75_000

// Patches overlap in the ornament. Of 1,500 seeds, the most hidden one showed two fifths.
test "at least a quarter of every patch can be seen by day" (seed: u64, moment: AtHome) {
  set_time_limit(120s)
  (print, ms) = (Print(seed), moment % 60_000)
  view = Scene(print, ms)
  expect print.stamps.count(is_patch) > 200
  for i, stamp in print.stamps {
    if is_patch(stamp) { expect view.share_seen(i, stamp.shapes(ms)[0]) >= 0.25 }
  }
}

// The hours at which the patches are at home in the ornament. Hour 0 is the same as hour 24.
fn is_at_home(hour: Int) -> Bool { hour <= 6 or hour >= 11 }

// Where a rigid stamp has got to.
fn place(stamp: Stamp, ms: Int) -> Point { stamp.shapes(ms)[0].points[0] }

// Returns how far one outline is from another of the same shape and bearing, or else none.
fn gap(from: Line, to: Line) -> Point? {
  if to.size < from.size { return none }
  first = to[0] - from[0]
  for i, at in from {
    if (to[i] - at - first).length() > 0.5 { return none }
  }

  first
}

// A color never quite reaches its outline, and may follow the one in the next repeat.
fn is_a_little_off(color: Line, outline: Line) -> Bool {
  off = gap(color, outline) else return false
  3 < (off - point((off.x / 1800).round() * 1800, 0)).length() < 8
}

fn is_dyed(stamp: Stamp) -> Bool {
  stamp.shapes(0).all(shape => shape.ink.color.hue() is :ochre | :green | :rose)
}

// How far the sand at this height moves in a day. The great dunes cross the whole cloth, and below
// them come the road and two more rows.
fn days_travel(top: F64) -> Int {
  if top < 750 { 1800 } else if 930 < top < 1030 { 1200 } else { 600 }
}

test "the dunes and all their outlines rest for most of each hour, and then step on" (seed: u64) {
  set_time_limit(120s)
  sand = Print(seed).stamps.filter(stamp => is_on_the_dunes(stamp) and not is_dyed(stamp))
  var ways = List<List<Int>>()
  for stamp in sand {
    steps = List.filled_by(24, hour => {
      (from, to) = (place(stamp, hour * hour_ms), place(stamp, (hour + 1) * hour_ms))
      expect (place(stamp, hour * hour_ms + 1500) - from).length() < 0.01
      (to.x - from.x).round().to_int() else panic("a step is finite")
    })

    expect steps.all(step => step >= 10)
    expect steps.sum() == days_travel(box_of(stamp.shapes(0)).low.y)
    ways.push_unique(steps)
  }

  // Each layer keeps to one of the three rows or to the road.
  expect ways.size == 4
}

test "no bare cotton opens between the rows as they shift" (seed: u64, ms: Instant) {
  set_time_limit(120s)
  view = Scene(Print(seed), ms)

  // This runs from below the sky, over the bottom edge, and through the band of hours.
  for x in 0..1800 by 70 {
    for y in 450..1235 by 2 { expect not view.is_bare(point(F64(x), F64(y))) }
  }
}

test "each wash is an hour behind its dune, and fits it only in the hour before dawn" (seed: u64) {
  set_time_limit(120s)
  layers = Print(seed).stamps.filter(is_on_the_dunes)
  expect layers.count(is_dyed) == 3
  for wash in layers.filter(is_dyed) {
    color = wash.shapes(0)[0].points
    [face] = layers.filter(
      layer => not is_dyed(layer) and gap(color, layer.shapes(0)[0].points) is not none
    ) else panic("a wash has one dune")

    for hour in 1..=24 {
      if hour is 8 | 9 { continue }
      expect is_a_little_off([place(wash, hour * hour_ms)], [place(face, (hour - 1) * hour_ms)])
    }

    // The dune starts its next step a little before six.
    for ms in 0..60_000 by 500 {
      fits = (place(wash, ms) - place(face, ms)).length() < 0.01
      if 20_000 <= ms <= 21_500 {
        expect fits
      } else if ms < 20_000 or ms > 22_500 {
        expect not fits
      }
    }
  }
}

test "the washes, and the outlines that the patches have left, can be seen" (
  seed: u64,
  ms: BeforeDawn,
) {
  set_time_limit(120s)
  print = Print(seed)
  view = Scene(print, ms)
  for i, stamp in print.stamps {
    if not is_on_the_dunes(stamp) { continue }
    shapes = stamp.shapes(ms)
    if is_dyed(stamp) { expect shapes.all(shape => view.share_seen(i, shape) > 0.25) }
    if is_outlines(stamp) {
      corners = shapes.map(shape => shape.points[0])
      expect 2 * corners.count(at => view.color(at) == shapes[0].ink.color) > corners.size
    }
  }
}

test "each patch has an outline of its own, and is an hour behind it" (seed: u64) {
  set_time_limit(120s)
  print = Print(seed)
  loose = print.stamps.filter(is_patch)
  drawn = print.stamps.filter(is_outlines)
  for hour in 1..=24 {
    if not is_at_home(hour) { continue }
    var outlines = drawn.flat_map(stamp => stamp.shapes((hour - 1) * hour_ms))
    for patch in loose {
      color = patch.shapes(hour * hour_ms)[0].points
      found = outlines.find_where(outline => is_a_little_off(color, outline.points))
      _ = outlines.swap_remove(found else panic("a patch isn't where an outline was an hour ago"))
    }

    expect outlines.is_empty()
  }
}

// The patches are away at this hour, so the medallions are in plain view.
test "each ring of outlines is printed on a medallion" (seed: u64, ms: BeforeDawn) {
  set_time_limit(120s)
  print = Print(seed)
  view = Scene(print, ms)

  // A medallion is a fill that's as wide as it's high, and nearly half a dune across.
  var medallions = List<Shape>()
  for i, stamp in print.stamps {
    if not is_on_the_dunes(stamp) { continue }
    for shape in stamp.shapes(ms) {
      size = box_of([shape]).high - box_of([shape]).low
      if shape.ink.width is none and 220 < size.x < 300 and (size.x - size.y).abs() < 12 {
        expect shape.ink.color.hue() is :night | :blue and view.share_seen(i, shape) > 0.25
        expect stamp.offsets.has(stamp.offsets[0] + point(600, 0))
        medallions.push(shape)
      }
    }
  }

  expect medallions.size == 3

  // The chain runs along the road, and has no medallion.
  rings = print.stamps.filter(is_outlines)
    .map(stamp => stamp.shapes(ms).map(middle))
    .filter(centers => centers[0].y < 750)
  expect rings.size == 3
  for centers in rings {
    expect medallions.any(medallion => centers.all(at => {
      spans = ((at.x - middle(medallion).x) / 600).round()
      encloses(medallion.points, at - point(600 * spans, 0))
    }))
  }
}

// The spot moves on in the last 600 ms of an hour.
type Resting = Int where 0 <= it <= 1900
type HourOfLoop = Int where 0 <= it < 24

test "the band has a star or a sun for each hour, and the spot is on the present one" (
  seed: u64,
  hour: HourOfLoop,
  past: Resting,
) {
  set_time_limit(120s)
  print = Print(seed)
  band = print.stamps.filter(stamp => box_of(stamp.shapes(0)).high.y < 45)
  [row] = band.filter(stamp => stamp.shapes(0).size == 24) else panic("there's one row of signs")
  [spot] = band.filter(stamp => stamp.motions() == [:slide]) else panic("there's one spot")
  signs = row.shapes(0).sorted_by(sign => middle(sign).x)
  for i, sign in signs {
    o_clock = (21 + i) % 24
    expect sign.ink.color.hue() == if 6 <= o_clock < 18 { Hue.ochre } else { Hue.cream }
    expect (middle(spot.shapes(i * hour_ms + past)[0]) - middle(sign)).length() < 4
  }

  // The sign shows on the spot, and the spot shows around it.
  view = Scene(print, hour * hour_ms + past)
  expect view.share_of(signs[hour].ink.color.hue(), points_in(signs[hour])) > 0.5
  expect view.share_of(:rose, points_in(spot.shapes(hour * hour_ms + past)[0])) > 0.25
}

// The veins are printed over everything else, and they keep still.
fn veins(print: Print) -> List<Line> {
  last = print.stamps[print.stamps.size - 1]
  expect last.motions().is_empty() and last.shapes(0).size > 100
  expect last.shapes(0).all(shape => shape.ink.width is some(width) and 0 < width < 2)
  last.shapes(0).map(shape => shape.points)
}

// Where the palms' trunks stand and lean. Even the very same oasis would have other heights on
// another road, and other fronds from another carver's hand.
fn trunks(print: Print) -> List<F64> {
  patches_at(print, 20_000)
    .filter(patch => patch.cut == :cup)
    .map(patch => patch.box.low.x)
    .sorted()
}

type Bit = Int where 0 <= it < 64

test "every bit of the seed changes all the veins, and the oasis's place" (seed: u64, bit: Bit) {
  set_time_limit(120s)
  (one, other) = (Print(seed), Print(seed ^ (u64(1) << bit)))
  others = veins(other)
  expect veins(one).all(vein => not others.has(vein))

  expect trunks(one) != trunks(other)
}

// Checks that whatever reaches the piece from another repeat is printed on it.
fn confirm_covered(print: Print, ms: Int) {
  piece = Bounds { low: point(0, 0) - print.origin, high: print.size - print.origin }
  for stamp in print.stamps {
    expect not stamp.offsets.is_empty()

    // Impressions overlap in the same order on both sides of an edge.
    expect stamp.offsets == stamp.offsets.sorted_by(at => (at.y, at.x))
    printed = Set.of(stamp.offsets.map(at => (at.x.bits(), at.y.bits())))
    box = box_of(stamp.shapes(ms))
    for first in stamp.offsets.first_items(3) {
      for row in -2..19 {
        for column in -4..21 {
          at = first + point(F64(1800 * column), F64(1200 * row))
          if touch(Bounds { low: box.low + at, high: box.high + at }, piece) {
            expect printed.has((at.x.bits(), at.y.bits()))
          }
        }
      }
    }
  }
}

test "whatever reaches the piece from another repeat is printed on it" (
  seed: u64,
  repeats: Repeats,
  ms: Instant,
) {
  set_time_limit(120s)
  print = Print(seed, repeats)
  expect print.size == point(1800, 1200) * F64(repeats) and print.origin == point(0, 0)
  confirm_covered(print, ms)
}

// A piece's shape, as a share of the way from the tallest that's allowed to the widest.
type Stretch = Int where -100 <= it <= 100

// The long side is this many times 3 wide, or times 2 high.
type Thirds = Int where 1 <= it <= 6666

// Most pairs of sides would be refused, so this builds one that isn't.
fn stretched(thirds: Thirds, stretch: Stretch, repeats: Repeats) -> Dimensions {
  long = 100 * repeats + stretch.abs() * (16 - repeats)
  short = (thirds * 100 * repeats).ceil_div(long)
  (across, down) = if stretch > 0 { (thirds, short) } else { (short, thirds) }
  Dimensions { width: 3 * across, height: 2 * down }
}

test "a piece of any size has its block in the middle, and is printed out to its edges" (
  seed: u64,
  repeats: Repeats,
  thirds: Thirds,
  stretch: Stretch,
  ms: Instant,
) {
  set_time_limit(120s)
  size = stretched(thirds, stretch, repeats)
  piece = Print(seed, repeats, size)
  expect (piece.size.x / piece.size.y * F64(size.height) / F64(size.width) - 1).abs() < 1e-12
  expect (piece.size - piece.origin * 2 - point(1800, 1200) * F64(repeats)).length() < 1e-9
  expect min(piece.origin.x, piece.origin.y) == 0
  confirm_covered(piece, ms)
}

// A scene takes time for each repeat in it. These pieces can still be 16 repeats long.
type FewRepeats = Int where 1 <= it <= 2

test "a piece shows the seed's one endless cloth" (
  seed: u64,
  repeats: FewRepeats,
  thirds: Thirds,
  stretch: Stretch,
  ms: Instant,
) {
  set_time_limit(120s)
  (piece, tile) = (Print(seed, repeats, stretched(thirds, stretch, repeats)), Print(seed))
  expect piece.ground == tile.ground and piece.is_mirrored == tile.is_mirrored

  // A scene of one repeat wraps around, and so stands for the endless cloth.
  (shown, endless) = (Scene(piece, ms), Scene(tile, ms))
  inside = Bounds { low: point(0.013, 0.017), high: piece.size - point(0.013, 0.017) }
  corners = inside.corners()
  edges = List.filled_by(400, i => mix(corners[i % 4], corners[(i + 1) % 4], F64(i / 4) / 101))
  for at in edges + spread_over(inside) {
    expect shown.color(at) == endless.color(at - piece.origin)
  }
}

// From three until eight in the morning, when the patches travel and the calf turns.
type Eventful = Int where 3 * 60 <= it <= 8 * 60

test "a still is the moving cloth at that moment" (seed: u64, any_time: Time, busy: Eventful) {
  set_time_limit(120s)
  (designed, moving) = (Cloth(seed), Print(seed))

  // The last two are halfway through the calf's turns.
  for minutes in [any_time.since_midnight, busy, 5 * 60 + 6, 6 * 60 + 31] {
    still = svg.document(designed, viewer.layout_for(1), Time { since_midnight: minutes })
    Print.read(still).confirm_still_of(moving, F64((minutes - 21 * 60).floor_mod(24 * 60)) / 24)
  }
}

// Unlike cloth.tests, this sees a jump in which shape is on top, or in which impressions are
// printed.
test "the printed day ends looking as it began" (seed: u64) {
  set_time_limit(120s)
  print = Print(seed)
  (first, last) = (Scene(print, 0), Scene(print, 60_000))

  // Rounding can move an edge by a tenth.
  nearby = geometry.line([(0, 0), (0.15, 0), (-0.15, 0), (0, 0.15), (0, -0.15)])
  for x in 0..1800 by 200 {
    for y in 0..1200 by 200 {
      corner = point(F64(x), F64(y))
      for at in points_between(corner, corner + point(200, 200)) {
        color = last.color(at)
        expect nearby.any(off => first.color(at + off) == color)
      }
    }
  }
}
