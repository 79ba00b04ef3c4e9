// The dunes step to a new place every hour, and their colors get there an hour late.
import ../geometry { Line, Point, point }
import ../scene { Scene, box_of }
import ../viewer { Print, Stamp }
import ./finders { BeforeDawn, Instant, hour_ms, is_on_the_dunes, is_outlines, is_patch }

// Where a rigid stamp has got to.
fn place(stamp: Stamp, ms: Int) -> Point { stamp.shapes(ms)[0].points[0] }

fn is_dyed(stamp: Stamp) -> Bool {
  stamp.shapes(0).all(shape => shape.ink.color.hue() is :ochre | :green | :rose)
}

// How far the sand at this height moves in a day. The great dunes cross the whole cloth, and below
// them come the road and two more rows.
fn days_travel(top: F64) -> Int {
  if top < 750 { 1800 } else if 930 < top < 1030 { 1200 } else { 600 }
}

test "the dunes and all their outlines rest for most of each hour, and then step on" (seed: u64) {
  set_time_limit(120s)
  sand = Print(seed).stamps.filter(stamp => is_on_the_dunes(stamp) and not is_dyed(stamp))
  var ways = List<List<Int>>()
  for stamp in sand {
    steps = List.filled_by(24, hour => {
      (from, to) = (place(stamp, hour * hour_ms), place(stamp, (hour + 1) * hour_ms))
      expect (place(stamp, hour * hour_ms + 1500) - from).length() < 0.01
      (to.x - from.x).round().to_int() else panic("a step is finite")
    })

    expect steps.all(step => step >= 10)
    expect steps.sum() == days_travel(box_of(stamp.shapes(0)).low.y)
    ways.push_unique(steps)
  }

  // Each layer keeps to one of the three rows or to the road.
  expect ways.size == 4
}

test "no bare cotton opens between the rows as they shift" (seed: u64, ms: Instant) {
  set_time_limit(120s)
  view = Scene(Print(seed), ms)

  // This runs from below the sky, over the bottom edge, and through the band of hours.
  for x in 0..1800 by 70 {
    for y in 450..1235 by 2 { expect not view.is_bare(point(F64(x), F64(y))) }
  }
}

// Returns how far one outline is from another of the same shape and bearing, or else none.
fn gap(from: Line, to: Line) -> Point? {
  if to.size < from.size { return none }
  first = to[0] - from[0]
  for i, at in from {
    if (to[i] - at - first).length() > 0.5 { return none }
  }

  first
}

// A color never quite reaches its outline, and may follow the one in the next repeat.
fn is_a_little_off(color: Line, outline: Line) -> Bool {
  off = gap(color, outline) else return false
  3 < (off - point((off.x / 1800).round() * 1800, 0)).length() < 8
}

test "each wash is an hour behind its dune, and fits it only in the hour before dawn" (seed: u64) {
  set_time_limit(120s)
  layers = Print(seed).stamps.filter(is_on_the_dunes)
  expect layers.count(is_dyed) == 3
  for wash in layers.filter(is_dyed) {
    color = wash.shapes(0)[0].points
    [face] = layers.filter(
      layer => not is_dyed(layer) and gap(color, layer.shapes(0)[0].points) is not none
    ) else panic("a wash has one dune")

    for hour in 1..=24 {
      if hour is 8 | 9 { continue }
      expect is_a_little_off([place(wash, hour * hour_ms)], [place(face, (hour - 1) * hour_ms)])
    }

    // The dune starts its next step a little before six.
    for ms in 0..60_000 by 500 {
      fits = (place(wash, ms) - place(face, ms)).length() < 0.01
      if 20_000 <= ms <= 21_500 {
        expect fits
      } else if ms < 20_000 or ms > 22_500 {
        expect not fits
      }
    }
  }
}

test "the washes, and the outlines that the patches have left, can be seen" (
  seed: u64,
  ms: BeforeDawn,
) {
  set_time_limit(120s)
  print = Print(seed)
  view = Scene(print, ms)
  for i, stamp in print.stamps {
    if not is_on_the_dunes(stamp) { continue }
    shapes = stamp.shapes(ms)
    if is_dyed(stamp) { expect shapes.all(shape => view.share_seen(i, shape) > 0.25) }
    if is_outlines(stamp) {
      corners = shapes.map(shape => shape.points[0])
      expect 2 * corners.count(at => view.color(at) == shapes[0].ink.color) > corners.size
    }
  }
}

// The hours at which the patches are at home in the ornament. Hour 0 is the same as hour 24.
fn is_at_home(hour: Int) -> Bool { hour <= 6 or hour >= 11 }

test "each patch has an outline of its own, and is an hour behind it" (seed: u64) {
  set_time_limit(120s)
  print = Print(seed)
  loose = print.stamps.filter(is_patch)
  drawn = print.stamps.filter(is_outlines)
  for hour in 1..=24 {
    if not is_at_home(hour) { continue }
    var outlines = drawn.flat_map(stamp => stamp.shapes((hour - 1) * hour_ms))
    for patch in loose {
      color = patch.shapes(hour * hour_ms)[0].points
      found = outlines.find_where(outline => is_a_little_off(color, outline.points))
      _ = outlines.swap_remove(found else panic("a patch isn't where an outline was an hour ago"))
    }

    expect outlines.is_empty()
  }
}
