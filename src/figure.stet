// Everything that can be drawn. A figure can move, but it has no way to fade or to change its dye.
import ./geometry { Bounds, Line, Point, Pose, point }
import ./motion { Track }
import ./palette { Dye }

pub type Paint = fill(Dye) | stroke(Dye, width: F64) | dots(Dye, width: F64, pitch: F64)

pub type Figure =
  | mark(List<Line>, Paint)
  | group(List<Figure>)
  | placed(Pose, Figure)
  | sliding(Track<Point>, Figure)
  | turning(Track<F64>, Figure)
  | bending(Track<Line>, Paint)  // Each keyframe has the same number of points.

// Returns a box that holds the figure all day long.
pub fn Figure.bounds(self) -> Bounds {
  match self {
    :mark(lines, paint) => painted_bounds(lines, paint)
    :group(parts) => Bounds.around(parts.flat_map(part => part.bounds().corners()))
    :placed(pose, inner) => Bounds.around(inner.bounds().corners().map(at => pose.apply(at)))
    :sliding(track, inner) => {
      still = inner.bounds()
      path = Bounds.around(track.values())
      Bounds { low: still.low + path.low, high: still.high + path.high }
    }
    :bending(track, paint) => painted_bounds(track.values(), paint)
    :turning(_, inner) => {
      var reach = 0.0
      for corner in inner.bounds().corners() { reach = max(reach, corner.length()) }
      Bounds { low: point(-reach, -reach), high: point(reach, reach) }
    }
  }
}

fn painted_bounds(lines: [Line], paint: Paint) -> Bounds {
  spread = match paint {
    :fill(_) => 0.0
    :stroke(_, width) | :dots(_, width, _) => width / 2
  }

  bare = Bounds.around(lines.flat_map(points => points))
  Bounds { low: bare.low - point(spread, spread), high: bare.high + point(spread, spread) }
}
