// These tests work out what a whole cloth shows at one moment, as a viewer would.
import ./figure { Figure, Paint }
import ./geometry { Bounds, Line, Point, point }
import ./motion { Track }
import ./viewer { Color, Ink, Print }

data Shape { paint: Paint, points: Line }

// The moment has to be on a keyframe, or between two that are equal.
fn held<T: Copy + Equal>(track: Track<T>, ms: Int) -> T {
  at = track.frames.find_last_where(frame => frame.ms <= ms) else panic("a track begins at 0")
  frame = track.frames[at]
  if frame.ms < ms and frame.value != track.frames[at + 1].value { panic("it's in motion") }
  frame.value
}

fn moved(inner: Figure, ms: Int, move: fn(Point) -> Point) -> List<Shape> {
  shapes(inner, ms)
    .map(shape => Shape { paint: shape.paint, points: shape.points.map(at => move(at)) })
}

fn shapes(drawn: Figure, ms: Int) -> List<Shape> {
  match drawn {
    :mark(lines, paint) => lines.map(points => Shape { paint, points })
    :bending(track, paint) => [Shape { paint, points: held(track, ms) }]
    :group(parts) => parts.flat_map(part => shapes(part, ms))
    :placed(pose, inner) => moved(inner, ms, at => pose.apply(at))
    :sliding(track, inner) => {
      shift = held(track, ms)
      moved(inner, ms, at => at + shift)
    }
    :turning(track, inner) => {
      angle = held(track, ms)
      moved(inner, ms, at => at.turned(angle))
    }
  }
}

fn is_repeat_of(shape: Shape, other: Shape, pitch: F64) -> Bool {
  if shape.paint != other.paint or shape.points.size != other.points.size { return false }
  shift = point(((shape.points[0].x - other.points[0].x) / pitch).round() * pitch, 0)
  for i, at in shape.points {
    if (at - shift - other.points[i]).length() > 1e-6 { return false }
  }

  true
}

test "the day ends on the picture that it began with" (seed: u64) {
  set_time_limit(120s)
  stamps = Cloth(seed).stamps
  var unmatched = stamps.flat_map(stamp => shapes(stamp.figure, 0))
  for stamp in stamps {
    for last in shapes(stamp.figure, 60_000) {
      found = unmatched.find_where(first => is_repeat_of(last, first, F64(stamp.pitch.distance)))
      _ = unmatched.remove(found else panic("a shape jumps when the loop restarts"))
    }
  }

  expect unmatched.is_empty()
}

fn ink_of(paint: Paint, colorway: Colorway) -> Ink {
  match paint {
    :fill(dye) => Ink { color: Color(colorway.color(dye)) }
    :stroke(dye, width) => Ink {
      color: Color(colorway.color(dye)),
      width: (width * 10).round() / 10,
    }
    :dots(dye, width, pitch) => Ink { ..ink_of(:stroke(dye, width), colorway), pitch }
  }
}

// This carries the other tests' findings over to the SVG. Rounding lengths and angles to tenths
// moves a point by less than a third of a unit.
test "the SVG shows the cloth that was designed" (seed: u64) {
  set_time_limit(120s)
  (designed, print) = (Cloth(seed), Print(seed))
  expect print.ground == Color(designed.colorway.color(:cotton))
  expect print.is_mirrored == designed.is_mirrored and print.stamps.size == designed.stamps.size
  for i, stamp in designed.stamps {
    expect print.stamps[i].offsets
      == stamp.offsets(viewer.layout_for(1).window()).map(((x, y)) => point(F64(x), F64(y)))
    for hour in [0, 1, 6, 8, 9, 11, 17, 24] {
      (meant, shown) = (shapes(stamp.figure, hour * 2500), print.stamps[i].shapes(hour * 2500))
      expect shown.map(shape => shape.ink)
        == meant.map(shape => ink_of(shape.paint, designed.colorway))
      for j, shape in meant {
        expect shown[j].points.size == shape.points.size
        expect every k, at in shape.points { (shown[j].points[k] - at).length() < 0.33 }
      }
    }
  }
}

// Finds the turns that go past a right angle.
fn about_turns(drawn: Figure) -> List<Track<F64>> {
  match drawn {
    :mark(_, _) | :bending(_, _) => []
    :group(parts) => parts.flat_map(part => about_turns(part))
    :turning(track, _) if track.values().any(angle => angle.abs() > 90) => [track]
    :placed(_, inner) | :sliding(_, inner) | :turning(_, inner) => about_turns(inner)
  }
}

test "the caravan has just passed the oasis, and only the smallest camel looks back" (seed: u64) {
  set_time_limit(120s)
  var rng = random.new(seed)
  sand = Road(edit rng)
  place = Bounds.around(oasis.lay_out(edit rng, sand).map(slot => slot.pose.at))
  camels = caravan.muster(edit rng, sand)
    .map(camel => Figure.sliding(sand.drift.sand(), camel.figure(sand)))
  boxes = camels.map(camel => Bounds.around(shapes(camel, 20_000).flat_map(shape => shape.points)))

  expect 0 < boxes[0].low.x - place.high.x < 160
  for i in 1..camels.size {
    expect boxes[0].low.x < boxes[i].low.x and boxes[i].high.x < 1800
    expect boxes[0].high.y - boxes[0].low.y < boxes[i].high.y - boxes[i].low.y
    expect about_turns(camels[i]).is_empty()
  }

  [glance] = about_turns(camels[0]) else panic("the calf has one head")
  expect [0, 19_999, 21_000, 22_500, 25_000].map(ms => held(glance, ms)) == [0, 0, -148, -148, 0]
}
