import ./geometry { line }
import ./motion

fn stick(paint: Paint) -> Figure { :mark([line([(0, 0), (3, 4)])], paint) }

test "bounds take in the width of a stroke" {
  expect stick(:stroke(:rose, 2)).bounds() == Bounds { low: point(-1, -1), high: point(4, 5) }
}

test "bounds take in a whole day's motion" {
  spinning = Figure.turning(motion.evenly([0.0, 360.0]), stick(:fill(:rose)))
  roaming = Figure.sliding(motion.evenly(line([(0, 0), (100, -20), (0, 0)])), spinning)
  expect roaming.bounds() == Bounds { low: point(-5, -25), high: point(105, 5) }
}

test "bounds take in where a figure is placed, and how it's turned there" {
  box = Figure.placed(Pose { at: point(10, 20), angle: 90 }, stick(:fill(:rose))).bounds()
  expect (box.low - point(6, 20)).length() < 1e-9 and (box.high - point(10, 23)).length() < 1e-9
}
