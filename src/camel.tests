import random
import ./gait { Gait }

test "a planted foot is drawn on the crest, and doesn't move" (
  seed: u64,
  pace: Gait,
  start: u8,
  leg: Leg,
) {
  var rng = random.new(seed)
  sand = Road(edit rng)
  role: Role = if pace == :toddle { :calf } else { :bearer(:jars, :rose, :green) }
  camel = Camel { walker: Walker { gait: pace, start }, role }
  for tick in 0..gait.ticks {
    sole = copy camel.leg(sand, leg, tick)[..2]
    if camel.walker.foot(leg, tick).aloft > 0 {
      expect sole.all(at => at.y < sand.ground(at.x).y)
      continue
    }

    expect sole.all(at => at == sand.ground(at.x))
    if camel.walker.foot(leg, tick + 1).aloft == 0 {
      expect camel.leg(sand, leg, tick + 1)[..2] == sole
    }
  }
}

test "a foot never swings backward" (seed: u64, pace: Gait, start: u8, leg: Leg) {
  var rng = random.new(seed)
  sand = Road(edit rng)
  camel = Camel { walker: Walker { gait: pace, start }, role: :calf }
  expect List.filled_by(gait.ticks + 1, tick => camel.leg(sand, leg, tick)[0].x).is_sorted()
}
