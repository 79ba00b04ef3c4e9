// Where a row of dunes stands at each hour, and how its colors follow it.
import random { Rng }
import ./day
import ./geometry { Point, point }
import ./motion { Ease, Keyframe, Track }
import ./yardage

// How many spans a row crosses in a day. It's a whole number so that the loop closes.
pub type Laps = Int where 1 <= it <= yardage.spans
type Hour = Int where -day.hours <= it <= 2 * day.hours

const max_sway = 7
type Sway = Int where -max_sway <= it <= max_sway

type StepTime = Int where 0 < it <= 1000

pub type Drift {
  laps: Laps,
  sways: [(Sway, Sway); day.hours],  // These make each hour's step a little different.
  step_ms: StepTime,                 // A step takes this long, and lands on the hour.
  pub readonly slip: Point,          // Even when the colors have caught up, they're this far off.
}

pub fn Drift.new(edit rng: Rng, laps: Laps) -> Drift {
  var sways: [(Sway, Sway); day.hours] = [(0, 0); day.hours]
  for edit sway in sways {
    sway = (rng.between(-max_sway, max_sway), rng.between(-max_sway, max_sway))
  }

  slip = point(-6, 0).turned(F64(rng.between(-50, 50)))
  Drift { laps, sways, step_ms: 500 + 150 * laps, slip }
}

data Station { x: Int, y: Int }

fn Drift.station(self, hour: Hour) -> Station {
  (x, y) = @sways[hour.floor_mod(day.hours)]
  Station { x: hour * @laps * (yardage.span / day.hours) + x, y }
}

pub proof fn dunes_advance_every_hour(drift: Drift, hour: Hour) {
  require hour < day.hours
  claim drift.station(hour + 1).x > drift.station(hour).x
  claim drift.sand_at(hour + 1).x > drift.sand_at(hour).x
}

pub proof fn a_day_moves_dunes_by_whole_spans(drift: Drift, hour: Hour) {
  require hour <= day.hours
  claim drift.station(hour + day.hours).x == drift.station(hour).x + drift.laps * yardage.span
  claim drift.station(hour + day.hours).y == drift.station(hour).y

  // These are the points that go into the keyframes.
  claim drift.sand_at(hour).x == F64(drift.station(hour).x)
    and drift.sand_at(hour + day.hours).x == F64(drift.station(hour).x + drift.laps * yardage.span)
  claim drift.sand_at(hour + day.hours).y == drift.sand_at(hour).y
}

pub fn Drift.sand_at(self, hour: Hour) -> Point {
  station = @station(hour)
  point(F64(station.x), F64(station.y))
}

pub fn Drift.color_at(self, hour: Hour) -> Point { @sand_at(hour - 1) + @slip }

// The sand rests for most of each hour, and then steps.
pub fn Drift.sand(self) -> Track<Point> {
  claim never panics
  claim every hour in 0..=day.hours { result.reaches(@sand_at(hour), hour * day.hour_ms) }
  claim every hour in 0..day.hours {
    result.holds(@sand_at(hour), hour * day.hour_ms, hour * day.hour_ms + 1500)
  }

  var frames: List<Keyframe<Point>> = [Keyframe { ms: 0, value: @sand_at(0) }]
  for hour in 1..=day.hours {
    frames.push(Keyframe { ms: hour * day.hour_ms - @step_ms, value: @sand_at(hour - 1) })
    frames.push(Keyframe { ms: hour * day.hour_ms, value: @sand_at(hour), ease: :smooth })
  }

  Track { frames }
}

// A wash of color slides after the sand all day. Only in the oasis's hour does it fit exactly.
pub fn Drift.wash(self) -> Track<Point> {
  claim never panics

  // Hours count from 21:00, so 8 and 9 are 5:00 and 6:00. On every other hour it's an hour behind.
  claim every hour in 0..=day.hours {
    if hour != 8 and hour != 9 {
      result.reaches(@sand_at(hour - 1) + @slip, hour * day.hour_ms)
    }
  }

  // From 5:00 (20_000 ms) until 6:00 (22_500), it stands where the sand is at 5:00.
  claim result.holds(@sand_at(8), 20_000, 22_500)

  var frames = List.filled_by(day.hours + 1, hour => {
    is_lined_up = hour == day.oasis_hour or hour == day.dawn
    value = if is_lined_up { @sand_at(day.oasis_hour) } else { @color_at(hour) }
    ease: Ease = if is_lined_up { :smooth } else { :settling }
    Keyframe { ms: hour * day.hour_ms, value, ease }
  })

  // To fit in time without running ahead, it catches up early and takes that step with the sand.
  ms = day.oasis_hour * day.hour_ms - @step_ms
  frames.insert(day.oasis_hour, Keyframe { ms, value: @color_at(day.oasis_hour), ease: :settling })

  Track { frames }
}
