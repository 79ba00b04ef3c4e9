// The loop has no visible jump.
import ../geometry { point }
import ../scene { Scene, points_between }
import ../viewer { Print }

// Unlike ../cloth.tests, this sees a jump in which shape is on top, or in which impressions are
// printed.
test "the printed day ends looking as it began" (seed: u64) {
  set_time_limit(120s)
  print = Print(seed)
  (first, last) = (Scene(print, 0), Scene(print, 60_000))

  // Rounding can move an edge by a tenth.
  nearby = geometry.line([(0, 0), (0.15, 0), (-0.15, 0), (0, 0.15), (0, -0.15)])
  for x in 0..1800 by 200 {
    for y in 0..1200 by 200 {
      corner = point(F64(x), F64(y))
      for at in points_between(corner, corner + point(200, 200)) {
        color = last.color(at)
        expect nearby.any(off => first.color(at + off) == color)
      }
    }
  }
}
