// The band of hours, which runs where one repeat meets the next below it. It has a star for each
// hour of the night and a sun for each hour of daylight, and a spot of rose keeps the time.
import ./day
import ./figure { Figure }
import ./geometry { Line, Point, circle, line, point }
import ./motion { Keyframe, Track }
import ./yardage { Stamp }

const top = -9.0
const bottom = 38.0

fn seat(hour: Int) -> Point {
  point((F64(hour) + 0.5) * F64(yardage.width / day.hours), 17)
}

fn star(center: Point, tips: Size, inner: F64, outer: F64) -> Line {
  List.filled_by(2 * tips, i => {
    center + point(0, if i % 2 == 0 { outer } else { inner }).turned(180 * F64(i) / F64(tips))
  })
}

fn sign(hour: Int) -> Figure {
  if day.dawn <= hour < day.dawn + day.hours / 2 {
    :mark([star(seat(hour), 10, 8, 13)], :fill(:ochre))
  } else {
    :mark([star(seat(hour), 4, 3.5, 12)], :fill(:cotton))
  }
}

fn spot() -> Figure {
  // It rests on the present hour's seat, until it's time to move to the next.
  claim result is :sliding(track, _) and every hour in 0..day.hours {
    track.holds(seat(hour), hour * day.hour_ms, hour * day.hour_ms + 1900)
  }

  var frames: List<Keyframe<Point>> = [Keyframe { ms: 0, value: seat(0) }]
  for hour in 1..=day.hours {
    frames.push(Keyframe { ms: hour * day.hour_ms - 600, value: seat(hour - 1) })
    frames.push(Keyframe { ms: hour * day.hour_ms, value: seat(hour), ease: :smooth })
  }

  :sliding(Track { frames }, :mark([circle(point(-3, 0), 16)], :fill(:rose)))
}

pub fn stamps() -> List<Stamp> {
  end = F64(yardage.width) + 24  // It overlaps the next repeat, so that no hairline shows.
  band = Figure.group([
    :mark([line([(0, top), (end, top), (end, bottom), (0, bottom)])], :fill(:indigo)),
    :mark([line([(-24, top + 2), (end, top + 2)])], :stroke(:cotton, 3)),
  ])

  signs = Figure.group(List.filled_by(day.hours, hour => sign(hour)))
  [band, spot(), signs].map(figure => Stamp { figure, pitch: :each_repeat })
}

test "the oasis's hour has the night's last star" {
  expect sign(day.oasis_hour) is :mark(_, :fill(:cotton))
  expect sign(day.oasis_hour + 1) is :mark(_, :fill(:ochre))
}
