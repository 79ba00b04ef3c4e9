// How a value changes over one day.
import ./day { Minute }
import ./geometry { Curve, point }

// `spline` is the timing curve, as SVG writes it.
pub table Ease | spline: Str {
  steady       | "0 0 1 1"
  smooth       | ".45 0 .3 1"
  settling     | ".25 0 .15 1"
  loosening    | ".6 0 .55 1"
}

// Returns how far the value has come, after a share of its time.
fn Ease.progress(self, elapsed: F64) -> F64 {
  [x1, y1, x2, y2] =
    @spline.words().filter_map(word => word.to_float()) else panic("a spline has four numbers")
  curve = Curve { from: point(0, 0), pull: point(x1, y1), push: point(x2, y2), to: point(1, 1) }
  var low = 0.0, high = 1.0
  for _ in 0..40 {
    middle = (low + high) / 2
    if curve.at(middle).x <= elapsed { low = middle } else { high = middle }
  }

  curve.at(low).y
}

// `ease` is how the value gets here from the keyframe before.
pub data Keyframe<T> { ms: Int, value: T, ease: Ease = :steady }

// A browser is told a keyframe's time in parts of a day, rounded down. A still goes by the same
// time, since a fast patch crosses a quarter of a pixel in the difference.
pub const day_parts = 100_000

pub fn Keyframe.part(self) -> Int { @ms * day_parts / day.length_ms }

pub data Track<T> { frames: List<Keyframe<T>> }
  where frames.size >= 2 and frames[0].ms == 0 and frames[frames.size - 1].ms == day.length_ms,
    every i in 1..frames.size { frames[i - 1].ms < frames[i].ms }

// The track has a keyframe with this value at this moment.
pub spec fn Track.reaches<T>(self, value: T, ms: Int) -> Bool {
  any frame in @frames { frame.ms == ms and identical(frame.value, value) }
}

// The track keeps this value all the way from one moment to the other.
pub spec fn Track.holds<T>(self, value: T, from: Int, to: Int) -> Bool {
  any i in 1..@frames.size {
    @frames[i - 1].ms <= from
      and to <= @frames[i].ms
      and identical(@frames[i - 1].value, value)
      and identical(@frames[i].value, value)
  }
}

// Spreads the values evenly over the day, from its first moment to its last.
pub fn evenly<T: Copy>(values: [T]) -> Track<T> {
  require values.size >= 2

  var frames = List<Keyframe<T>>()
  for i, value in values {
    frames.push(Keyframe { ms: i * day.length_ms / (values.size - 1), value })
  }

  Track { frames }
}

pub fn Track.values<T: Copy>(self) -> List<T> { @frames.map(frame => frame.value) }

// Returns the index of the keyframe that the track is heading for.
fn Track.next(self, minute: Minute) -> Int {
  // A minute is 1000 / 24 ms. The keyframe before may be up to a millisecond late.
  claim 1 <= result < @frames.size
  claim 24 * (@frames[result - 1].ms - 1) < 1000 * minute < 24 * @frames[result].ms

  @frames.find_where(frame => frame.part() * day.minutes > minute * day_parts)
    else panic("the last keyframe ends the day")
}

// Returns the value at a minute of the loop. `blend` goes a share of the way from one to another.
pub fn Track.at<T>(self, minute: Minute, blend: fn(T, T, F64) -> T) -> T {
  next = @next(minute)
  (from, to) = (@frames[next - 1], @frames[next])
  now = F64(minute * day_parts) / F64(day.minutes)
  elapsed = (now - F64(from.part())) / F64(to.part() - from.part())
  blend(from.value, to.value, to.ease.progress(elapsed))
}

// Whether the track runs steadily through keyframes that are evenly spaced.
pub fn Track.is_even(self) -> Bool {
  for i, frame in @frames {
    if frame.ease != :steady or frame.ms * (@frames.size - 1) != i * day.length_ms { return false }
  }

  true
}

expect evenly([5, 6, 7]).frames.map(frame => frame.ms) == [0, 30_000, 60_000]
