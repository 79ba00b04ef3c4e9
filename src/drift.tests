fn drift_for(seed: u64, laps: Laps) -> Drift {
  var rng = random.new(seed)
  Drift(edit rng, laps)
}

fn on_the_hour(track: Track<Point>, hour: Int) -> Point {
  frame = track.frames.first_where(each => each.ms == hour * 2500) else panic("no such keyframe")
  frame.value
}

test "the sand takes 24 steps, and rests before each" (seed: u64, laps: Laps) {
  places = drift_for(seed, laps).sand().values()
  expect places.size == 49
  for i in 0..48 by 2 {
    expect places[i] == places[i + 1] and places[i].x < places[i + 2].x
  }
}

test "a wash is a little off where the sand was an hour ago, but for the oasis's hour" (
  seed: u64,
  laps: Laps,
) {
  drift = drift_for(seed, laps)
  (sand, wash) = (drift.sand(), drift.wash())
  for hour in 1..=24 {
    if hour == 8 or hour == 9 {
      expect on_the_hour(wash, hour) == on_the_hour(sand, 8)
    } else {
      expect 3 < (on_the_hour(wash, hour) - on_the_hour(sand, hour - 1)).length() < 8
    }
  }
}

test "a wash never heads for a place before the sand does" (seed: u64, laps: Laps) {
  drift = drift_for(seed, laps)
  (sand, wash) = (drift.sand().frames, drift.wash().frames)
  for i in 1..wash.size {
    next = sand.first_where(frame => frame.ms > wash[i - 1].ms) else panic("the day isn't over")
    expect wash[i].value.x <= next.value.x
  }
}
