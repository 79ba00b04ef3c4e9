import ./colorways { Dye }
import ./geometry { line }
import ./layout { Dimensions }
import ./motion { Keyframe }
import ./viewer
import ./yardage { Repeats }

test "rounding doesn't build up along a path" {
  expect path(line([(1, 2), (1.04, 2), (1.08, 2), (1.12, -1)])) == "M10 20l0 0 1 0 0 -30"
}

test "every track lasts a minute and repeats forever" {
  expect timing(motion.evenly([1, 2, 1])) == "dur='60s' repeatCount='indefinite'"

  uneven = Track {
    frames: [
      Keyframe { ms: 0, value: 1 },
      Keyframe { ms: 15_000, value: 2, ease: :smooth },
      Keyframe { ms: 60_000, value: 1 },
    ],
  }

  expect timing(uneven)
    == "dur='60s' repeatCount='indefinite' calcMode='spline' "
      + "keyTimes='0;0.25;1' keySplines='.45 0 .3 1;0 0 1 1'"
}

test "a colorway swaps each dye for its own, and changes nothing else" (
  seed: u64,
  colorway: Colorway,
  repeats: Repeats,
  size: Dimensions,
  at: Time?,
) {
  set_time_limit(120s)
  designed = Cloth(seed)
  layout = Layout.of(size, repeats) else viewer.layout_for(repeats)
  var expected = viewer.without_prefix(document(designed, layout, at))
  for dye in Dye.all {
    expected = expected.replace("#{designed.colorway.color(dye)}", "#{colorway.color(dye)}")
  }

  expect viewer.without_prefix(document(designed, layout, at, colorway)) == expected
}

test "no two colorways of a piece share an id" {
  designed = Cloth(7)
  prefixes = Colorway.all.map(
    colorway => viewer.id_prefix(document(designed, viewer.layout_for(1), none, colorway))
  )
  expect Set.of(prefixes).size == 5
}

test "two stills within one hour share no id" {
  designed = Cloth(7)
  (early, late) = (Time { since_midnight: 5 * 60 + 5 }, Time { since_midnight: 5 * 60 + 30 })
  taken = Set.of(viewer.ids(document(designed, viewer.layout_for(1), early)))
  others = viewer.ids(document(designed, viewer.layout_for(1), late))
  expect others.size > 200 and not others.any(id => taken.has(id))
}

// Twelve stamps keep this quick, and their numbers have both one digit and two.
test "no two of a day's stills share an id, with each other or with the moving piece" {
  dash = Stamp { figure: :mark([line([(0, 0), (3, 4)])], :stroke(:rose, 2)), pitch: :each_repeat }
  plain = Cloth { ..Cloth(7), stamps: List.filled(12, dash) }
  var ids = Set.of(viewer.ids(document(plain, viewer.layout_for(1))))
  for minutes in 0..1440 {
    ids.extend(viewer.ids(document(plain, viewer.layout_for(1), Time { since_midnight: minutes })))
  }

  // Each piece has an id for its trim, and one for each stamp.
  expect ids.size == 1441 * 13
}
