// Everything that can be drawn. A figure can move, but it has no way to fade or to change its dye.
import ./colorways { Dye }
import ./day { Minute }
import ./geometry { Bounds, Line, Point, Pose, mix, point }
import ./motion { Track }

pub type Paint = fill(Dye) | stroke(Dye, width: F64) | dots(Dye, width: F64, pitch: F64)

pub type Figure =
  | mark(List<Line>, Paint)
  | group(List<Figure>)
  | placed(Pose, Figure)
  | sliding(Track<Point>, Figure)
  | turning(Track<F64>, Figure)
  | bending(Track<Line>, Paint)  // Each keyframe has the same number of points.

// Returns the figure as it is at one minute of the loop.
pub fn Figure.frozen(self, minute: Minute) -> Figure {
  claim is_still_of(result, self)

  match self {
    :mark(_, _) => self
    :group(parts) => :group(parts.map(part => part.frozen(minute)))
    :placed(pose, inner) => :placed(pose, inner.frozen(minute))
    :sliding(track, inner) => :placed(Pose { at: track.at(minute, mix) }, inner.frozen(minute))
    :turning(track, inner) => {
      angle = track.at(minute, (from, to, share) => from + (to - from) * share)
      :placed(Pose { at: point(0, 0), angle }, inner.frozen(minute))
    }
    :bending(track, paint) => {
      outline = track.at(
        minute,
        (from, to, share) => List.filled_by(from.size, i => mix(from[i], to[i], share)),
      )
      :mark([outline], paint)
    }
  }
}

// Nothing in `still` moves, and it has the parts of `moving`, in the same order and paints.
spec fn is_still_of(still: Figure, moving: Figure) -> Bool {
  match moving {
    :mark(_, _) => identical(still, moving)
    :group(parts) => still is :group(kept)
      and kept.size == parts.size
      and every i in 0..parts.size { is_still_of(kept[i], parts[i]) }
    :placed(pose, inner) =>
      still is :placed(same, kept) and identical(same, pose) and is_still_of(kept, inner)
    :sliding(_, inner) | :turning(_, inner) =>
      still is :placed(_, kept) and is_still_of(kept, inner)
    :bending(_, paint) => still is :mark(lines, same) and lines.size == 1 and identical(same, paint)
  }
}

// Returns a box that holds the figure all day long.
pub fn Figure.bounds(self) -> Bounds {
  match self {
    :mark(lines, paint) => painted_bounds(lines, paint)
    :group(parts) => Bounds.around(parts.flat_map(part => part.bounds().corners()))
    :placed(pose, inner) => Bounds.around(inner.bounds().corners().map(at => pose.apply(at)))
    :sliding(track, inner) => {
      still = inner.bounds()
      path = Bounds.around(track.values())
      Bounds { low: still.low + path.low, high: still.high + path.high }
    }
    :bending(track, paint) => painted_bounds(track.values(), paint)
    :turning(_, inner) => {
      var reach = 0.0
      for corner in inner.bounds().corners() { reach = max(reach, corner.length()) }
      Bounds { low: point(-reach, -reach), high: point(reach, reach) }
    }
  }
}

fn painted_bounds(lines: [Line], paint: Paint) -> Bounds {
  spread = match paint {
    :fill(_) => 0.0
    :stroke(_, width) | :dots(_, width, _) => width / 2
  }

  bare = Bounds.around(lines.flat_map(points => points))
  Bounds { low: bare.low - point(spread, spread), high: bare.high + point(spread, spread) }
}
