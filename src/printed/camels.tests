// The caravan walks the road all day. It has just passed the oasis, and only the calf looks back.
// That planted feet stay on the sand is in ../camel.tests and test/printed.py.
import ../geometry { Bounds, Line, point }
import ../scene { Scene, box_of, encloses, middle, points_between }
import ../viewer { Print, Shape }
import ./finders { Instant, box_around, patches_at }

// A camel at one moment. It faces the way that its mouth lies from its eye.
data PrintedCamel {
  box: Bounds,
  skull: Shape,
  eye: Shape,
  mouth: Shape,
  faces_back: Bool,
  stamp: Size,
}

// Lists the camels from the last to the leader.
fn camels(print: Print, ms: Int) -> List<PrintedCamel> {
  var found = List<PrintedCamel>()
  for i, stamp in print.stamps {
    if stamp.motions().first_items(5) != [:slide, :bend, :bend, :bend, :bend] { continue }
    shapes = stamp.shapes(ms)
    at = shapes.find_where(shape => shape.ink.color.hue() == :night) else panic("it has no eye")
    [skull, _ear, eye, mouth] = shapes[at - 2..at + 2] else panic("a head has four parts")
    faces_back = mouth.points[0].x < middle(eye).x
    found.push(PrintedCamel { box: box_of(shapes), skull, eye, mouth, faces_back, stamp: i })
  }

  expect found.size == 5
  found.sorted_by(camel => camel.box.low.x)
}

fn PrintedCamel.height(self) -> F64 { @box.high.y - @box.low.y }

// The calf takes 600 ms to turn its head.
type LookingBack = Int where 20_600 <= it <= 22_500

test "the caravan has just passed the printed oasis, and the smallest camel is seen to look back" (
  seed: u64,
  ms: LookingBack,
) {
  set_time_limit(120s)
  print = Print(seed)
  (view, line) = (Scene(print, ms), camels(print, ms))
  expect line.map(camel => camel.faces_back) == [true, false, false, false, false]
  expect line[1..].all(camel => line[0].height() < 0.9 * camel.height())
  expect line.all(camel => view.share_seen(camel.stamp, camel.skull) > 0.5)

  // A palm may lean over the calf's back, so this goes by what reaches the road.
  standing = box_around(patches_at(print, 20_000).filter(patch => patch.box.high.y > 820))
  arriving = camels(print, 20_000)
  expect 0 < arriving[0].box.low.x - standing.high.x < 200 and arriving[4].box.high.x < 1800
}

// These seeds hide the most of the calf's head, of the first 3,000 and of the first million. About
// six seeds in a million would fail the test above, in its first instant. The owner allows that.
test "the calf soon walks clear of a frond that hangs over its muzzle" {
  (seed, at_first) = each((2885, 0.5), (150_280, 0.45))
  print = Print(u64(seed))
  for (ms, share) in [(20_600, at_first), (20_800, 0.5), (21_500, 0.9)] {
    calf = camels(print, ms)[0]
    expect Scene(print, ms).share_seen(calf.stamp, calf.skull) > share
  }
}

// The shoelace formula, in which the two loops of a twisted outline would cancel out.
fn area_inside(outline: Line) -> F64 {
  var twice = 0.0
  for i, at in outline {
    next = outline[(i + 1) % outline.size]
    twice += at.x * next.y - next.x * at.y
  }

  twice / 2
}

test "the calf's head turns smoothly, and keeps its eye, its mouth and nearly all its area" {
  set_time_limit(120s)
  whole = Print(each(1, 7))
  print = Print { ..whole, stamps: camels(whole, 0).map(camel => whole.stamps[camel.stamp]) }
  usual = camels(print, 0)[0]
  var before = camels(print, 19_900)[0]
  for ms in 19_905..24_500 by 5 {
    calf = camels(print, ms)[0]
    expect 0.9 < area_inside(calf.skull.points) / area_inside(usual.skull.points) < 1.1
    expect area_inside(calf.eye.points) / area_inside(usual.eye.points) > 0.9
    expect calf.eye.points.all(at => encloses(calf.skull.points, at))
    expect encloses(calf.skull.points, middle(calf.mouth))
    expect every i, at in calf.skull.points { (at - before.skull.points[i]).length() < 2.5 }
    before = calf
  }
}

test "the road can be seen under every camel's feet" (seed: u64, ms: Instant) {
  set_time_limit(120s)
  print = Print(seed)
  view = Scene(print, ms)
  for camel in camels(print, ms) {
    below =
      points_between(point(camel.box.low.x, camel.box.high.y + 5), camel.box.high + point(0, 15))
    expect view.share_of(:blue, below) > 0.5
  }
}

test "the camels walk on all day, and face ahead but for that one look" (seed: u64) {
  set_time_limit(120s)
  print = Print(seed)
  var before = camels(print, 0)
  for ms in 1250..=60_000 by 1250 {
    line = camels(print, ms)
    for i, camel in line {
      expect camel.box.high.x > before[i].box.high.x or (i == 0 and ms == 21_250)
      expect camel.faces_back == (i == 0 and 20_000 < ms < 25_000)
    }

    before = line
  }
}

// A rope's end is drawn over by the camel that it's tied to.
test "a rope runs from each bearer's muzzle to the rump of the next" (seed: u64, ms: Instant) {
  set_time_limit(120s)
  print = Print(seed)
  (view, line) = (Scene(print, ms), camels(print, ms))
  ropes = print.stamps
    .filter(stamp => stamp.motions() == [:slide, :bend])
    .map(stamp => copy stamp.shapes(ms)[0])
    .sorted_by(rope => rope.points[0].x)
  expect ropes.size == 3
  for i, rope in ropes {
    (led, leader) = (line[i + 1], line[i + 2])
    (halter, crupper) = (rope.points[0], rope.points[rope.points.size - 1])
    expect encloses(led.skull.points, halter) and halter.x > middle(led.skull).x
    expect print.stamps[leader.stamp].shapes(ms).any(part => encloses(part.points, crupper))
    expect crupper.x < leader.box.low.x + 40

    // A patch may cross it on the way to the oasis, or back.
    if ms <= 15_000 or ms >= 27_500 {
      expect view.share_of(:ochre, rope.points[1..rope.points.size - 1]) > 0
    }
  }
}
