import ./geometry { line }
import ./motion { Keyframe }

test "rounding doesn't build up along a path" {
  expect path(line([(1, 2), (1.04, 2), (1.08, 2), (1.12, -1)])) == "M10 20l0 0 1 0 0 -30"
}

test "every track lasts a minute and repeats forever" {
  expect timing(motion.evenly([1, 2, 1])) == "dur='60s' repeatCount='indefinite'"

  uneven = Track {
    frames: [
      Keyframe { ms: 0, value: 1 },
      Keyframe { ms: 15_000, value: 2, ease: :smooth },
      Keyframe { ms: 60_000, value: 1 },
    ],
  }

  expect timing(uneven)
    == "dur='60s' repeatCount='indefinite' calcMode='spline' "
      + "keyTimes='0;0.25;1' keySplines='.45 0 .3 1;0 0 1 1'"
}
