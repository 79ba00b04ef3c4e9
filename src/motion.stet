// How a value changes over one day.
import ./day

// `spline` is the timing curve, as SVG writes it.
pub table Ease | spline: Str {
  steady       | "0 0 1 1"
  smooth       | ".45 0 .3 1"
  settling     | ".25 0 .15 1"
  loosening    | ".6 0 .55 1"
}

// `ease` is how the value gets here from the keyframe before.
pub data Keyframe<T> { ms: Int, value: T, ease: Ease = :steady }

pub data Track<T> { frames: List<Keyframe<T>> }
  where frames.size >= 2 and frames[0].ms == 0 and frames[frames.size - 1].ms == day.length_ms,
    every i in 1..frames.size { frames[i - 1].ms < frames[i].ms }

// The track has a keyframe with this value at this moment.
pub spec fn Track.reaches<T>(self, value: T, ms: Int) -> Bool {
  any frame in @frames { frame.ms == ms and identical(frame.value, value) }
}

// The track keeps this value all the way from one moment to the other.
pub spec fn Track.holds<T>(self, value: T, from: Int, to: Int) -> Bool {
  any i in 1..@frames.size {
    @frames[i - 1].ms <= from
      and to <= @frames[i].ms
      and identical(@frames[i - 1].value, value)
      and identical(@frames[i].value, value)
  }
}

// Spreads the values evenly over the day, from its first moment to its last.
pub fn evenly<T: Copy>(values: [T]) -> Track<T> {
  require values.size >= 2

  var frames = List<Keyframe<T>>()
  for i, value in values {
    frames.push(Keyframe { ms: i * day.length_ms / (values.size - 1), value })
  }

  Track { frames }
}

pub fn Track.values<T: Copy>(self) -> List<T> { @frames.map(frame => frame.value) }

// Whether the track runs steadily through keyframes that are evenly spaced.
pub fn Track.is_even(self) -> Bool {
  for i, frame in @frames {
    if frame.ease != :steady or frame.ms * (@frames.size - 1) != i * day.length_ms { return false }
  }

  true
}

expect evenly([5, 6, 7]).frames.map(frame => frame.ms) == [0, 30_000, 60_000]
