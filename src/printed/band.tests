// The band of hours tells the time.
import ../scene { Scene, box_of, middle, points_in }
import ../viewer { Hue, Print }
import ./finders { hour_ms }

// The spot moves on in the last 600 ms of an hour.
type Resting = Int where 0 <= it <= 1900
type HourOfLoop = Int where 0 <= it < 24

test "the band has a star or a sun for each hour, and the spot is on the present one" (
  seed: u64,
  hour: HourOfLoop,
  past: Resting,
) {
  set_time_limit(120s)
  print = Print(seed)
  band = print.stamps.filter(stamp => box_of(stamp.shapes(0)).high.y < 45)
  [row] = band.filter(stamp => stamp.shapes(0).size == 24) else panic("there's one row of signs")
  [spot] = band.filter(stamp => stamp.motions() == [:slide]) else panic("there's one spot")
  signs = row.shapes(0).sorted_by(sign => middle(sign).x)
  for i, sign in signs {
    o_clock = (21 + i) % 24
    expect sign.ink.color.hue() == if 6 <= o_clock < 18 { Hue.ochre } else { Hue.cream }
    expect (middle(spot.shapes(i * hour_ms + past)[0]) - middle(sign)).length() < 4
  }

  // The sign shows on the spot, and the spot shows around it.
  view = Scene(print, hour * hour_ms + past)
  expect view.share_of(signs[hour].ink.color.hue(), points_in(signs[hour])) > 0.5
  expect view.share_of(:rose, points_in(spot.shapes(hour * hour_ms + past)[0])) > 0.25
}
