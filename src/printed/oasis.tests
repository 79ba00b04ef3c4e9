// In the hour before dawn there's an oasis, with palms, a well and a lit doorway.
import ../cuts { Cut }
import ../geometry { Bounds, Point, point }
import ../scene { Scene, box_of, encloses, points_between, points_in, touch }
import ../viewer { Hue, Print }
import ./finders { BeforeDawn, PrintedPatch, box_around, is_on_the_dunes, patches_at }

test "for the hour before dawn, every patch stands still in one place" (seed: u64, ms: BeforeDawn) {
  set_time_limit(120s)
  print = Print(seed)
  oasis = patches_at(print, ms)
  expect oasis == patches_at(print, 20_000) and oasis == patches_at(print, 22_500)
  box = box_around(oasis)
  expect 0 < box.low.x and box.high.x < 1100 and 350 < box.low.y and box.high.y < 1000
}

test "the oasis has a doorway that's lit, in a wall" (seed: u64, ms: BeforeDawn) {
  set_time_limit(120s)
  print = Print(seed)
  view = Scene(print, ms)
  door = box_around(patches_at(print, ms).filter(patch => patch.cut is :square | :disk))
  size = door.high - door.low
  expect size.x < 50 and 2 * size.x < size.y < 3 * size.x
  expect view.share_of(:glow, points_between(door.low, door.high)) > 0.75

  // The wall shows on both sides of the door's frame, and the light falls on the sand in front.
  for x in [door.low.x - 30, door.high.x + 12] {
    expect view.share_of(
      :rose,
      points_between(point(x, door.high.y - 80), point(x + 18, door.high.y)),
    ) > 0.5
  }

  expect view.share_of(
    :glow,
    points_between(point(door.low.x, door.high.y + 5), door.high + point(0, 45)),
  ) > 0.5
}

// Whether most of what the patches cover shows in this hue.
fn Scene.shows(self, hue: Hue, parts: [PrintedPatch]) -> Bool {
  @share_of(hue, parts.flat_map(patch => points_in(patch.shape))) > 0.5
}

test "the oasis has a well, with a bucket that hangs from a hoist" (seed: u64, ms: BeforeDawn) {
  set_time_limit(120s)
  print = Print(seed)
  (view, oasis) = (Scene(print, ms), patches_at(print, ms))
  [wall, hoist, bucket] = [(Cut.stone, Hue.rose), (:rod, :ochre), (:stud, :green)].map(
    ((cut, hue)) => {
      parts = oasis.filter(patch => patch.cut == cut)
      expect view.shows(hue, parts)
      box_around(parts)
    }
  ) else panic("there are three")

  expect wall.high.x - wall.low.x < 130
  expect wall.low.x < hoist.low.x < bucket.low.x and bucket.high.x < hoist.high.x < wall.high.x
  expect hoist.low.y < bucket.low.y and bucket.high.y < wall.low.y < hoist.high.y
}

// Follows the cups down from a point, for as long as each touches the one before.
fn trunk_below(top: Point, cups: [PrintedPatch]) -> List<PrintedPatch> {
  var reached = Bounds { low: top, high: top }, trunk = List<PrintedPatch>()
  for cup in cups.sorted_by(each => each.box.high.y) {
    if touch(cup.box, reached) {
      reached = cup.box
      trunk.push(cup)
    }
  }

  trunk
}

test "the oasis has palms, each with a green crown and a trunk down to the road" (
  seed: u64,
  ms: BeforeDawn,
) {
  set_time_limit(120s)
  print = Print(seed)
  (view, oasis) = (Scene(print, ms), patches_at(print, ms))
  cups = oasis.filter(patch => patch.cut == :cup)

  // A frond's outline begins at its stalk.
  fronds = oasis.filter(patch => patch.cut == :left_frond)
  crowns = fronds.group_by(frond => "{frond.shape.points[0]}").values()
  expect crowns.size >= 3
  for crown in crowns {
    trunk = trunk_below(crown[0].shape.points[0], cups)
    expect crown.size >= 6 and view.shows(:green, crown)
    expect box_around(trunk).high.y > 830 and view.shows(:ochre, trunk)
  }
}

// Until the road starts its next step.
type RoadAtRest = Int where 20_000 <= it <= 21_500

test "no corner of the house or the well hangs in the air" (seed: u64, ms: RoadAtRest) {
  set_time_limit(120s)
  print = Print(seed)
  road = print.stamps.filter(is_on_the_dunes)
      .map(stamp => copy stamp.shapes(ms)[0])
      .first_where(shape => 750 < box_of([shape]).low.y < 930)
    else panic("there's no road")
  oasis = patches_at(print, ms)
  for cut in [Cut.brick, Cut.stone] {
    wall = box_around(oasis.filter(patch => patch.cut == cut))
    expect points_between(point(wall.low.x, wall.high.y), wall.high)
      .all(at => [-600.0, 0.0, 600.0].any(x => encloses(road.points, at + point(x, 0))))
  }
}
