// By day the oasis's patches are in plain sight, as the ornament on the dunes.
import ../geometry { point }
import ../scene { Scene, box_of, encloses, middle }
import ../viewer { Print, Shape }
import ./finders { BeforeDawn, is_on_the_dunes, is_outlines, is_patch }

// From eight in the morning, round the end of the loop, to three at night.
type AtHome = Int where 27_500 <= it <= 75_000

// Patches overlap in the ornament. Of 1,500 seeds, the most hidden one showed two fifths.
test "at least a quarter of every patch can be seen by day" (seed: u64, moment: AtHome) {
  set_time_limit(120s)
  (print, ms) = (Print(seed), moment % 60_000)
  view = Scene(print, ms)
  expect print.stamps.count(is_patch) > 200
  for i, stamp in print.stamps {
    if is_patch(stamp) { expect view.share_seen(i, stamp.shapes(ms)[0]) >= 0.25 }
  }
}

// The patches are away at this hour, so the medallions are in plain view.
test "each ring of outlines is printed on a medallion" (seed: u64, ms: BeforeDawn) {
  set_time_limit(120s)
  print = Print(seed)
  view = Scene(print, ms)

  // A medallion is a fill that's as wide as it's high, and nearly half a dune across.
  var medallions = List<Shape>()
  for i, stamp in print.stamps {
    if not is_on_the_dunes(stamp) { continue }
    for shape in stamp.shapes(ms) {
      size = box_of([shape]).high - box_of([shape]).low
      if shape.ink.width is none and 220 < size.x < 300 and (size.x - size.y).abs() < 12 {
        expect shape.ink.color.hue() is :night | :blue and view.share_seen(i, shape) > 0.25
        expect stamp.offsets.has(stamp.offsets[0] + point(600, 0))
        medallions.push(shape)
      }
    }
  }

  expect medallions.size == 3

  // The chain runs along the road, and has no medallion.
  rings = print.stamps.filter(is_outlines)
    .map(stamp => stamp.shapes(ms).map(middle))
    .filter(centers => centers[0].y < 750)
  expect rings.size == 3
  for centers in rings {
    expect medallions.any(medallion => centers.all(at => {
      spans = ((at.x - middle(medallion).x) / 600).round()
      encloses(medallion.points, at - point(600 * spans, 0))
    }))
  }
}
