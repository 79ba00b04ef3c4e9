test "a plodding foot stays down for eight ticks, and lands a stride further on" {
  walker = Walker { gait: :plod, start: 0 }
  feet = List.filled_by(13, tick => walker.foot(:near_hind, tick))
  expect feet.map(foot => foot.aloft) == [0, 0, 0, 0, 0, 0, 0, 0, 1, 2, 3, 4, 0]
  expect feet[12].spot - feet[0].spot == 60
}

test "a planted foot is on a point of the crest, and under its hip" (
  walker: Walker,
  leg: Leg,
  tick: Tick,
) {
  foot = walker.foot(leg, tick)
  expect foot.spot % road.grain == 0
  if foot.aloft == 0 {
    expect (foot.spot - walker.body(tick) - walker.hip(leg)).abs() <= 20
  }
}
