// The repeat. Each figure is stamped whole, again and again, across and down, wherever it could
// show, so what leaves by one edge comes in by the other. svg.stet trims what hangs over.
import ./figure { Figure }

// The dunes repeat three times across the cloth. The caravan and the oasis come once.
pub const spans = 3
pub const span = 600
pub const width = spans * span
pub const height = 1200

// How many repeats a block has each way. No piece has more.
pub const max_repeats = 16
pub type Repeats = Int where 1 <= it <= max_repeats

// How far apart a figure's impressions are, across the cloth.
pub table Pitch | distance: Int {
  each_span     | span
  each_repeat   | width
}

pub data Stamp { figure: Figure, pitch: Pitch }

type Coordinate = Int where -100_000 <= it <= 100_000
type Distance = Int where 1 <= it <= 100_000

// The part of the cloth that a piece shows.
pub data Window { left: Coordinate, right: Coordinate, top: Coordinate, bottom: Coordinate }

// Numbers the first and last impressions of `low..=high` that touch `from..=to`.
fn impressions(
  low: Coordinate,
  high: Coordinate,
  pitch: Distance,
  from: Coordinate,
  to: Coordinate,
) -> (Int, Int) {
  claim every n: Int {
    (result.0 <= n <= result.1) == (high + n * pitch >= from and low + n * pitch <= to)
  }

  (-(high - from).floor_div(pitch), (to - low).floor_div(pitch))
}

fn whole(x: F64) -> Int { x.to_int() else panic("a figure's bounds are finite") }

// Lists the impressions of `left..=right` by `top..=bottom` that touch the piece, row by row.
fn touching(
  left: Coordinate,
  right: Coordinate,
  top: Coordinate,
  bottom: Coordinate,
  pitch: Pitch,
  window: Window,
) -> List<(Int, Int)> {
  claim every column: Int, row: Int {
    (x, y) = (column * pitch.distance, row * height)
    is_across = right + x >= window.left and left + x <= window.right
    is_down = bottom + y >= window.top and top + y <= window.bottom
    if is_across and is_down {
      any at in result { at.0 == x and at.1 == y }
    }
  }

  columns = impressions(left, right, pitch.distance, window.left, window.right)
  rows = impressions(top, bottom, height, window.top, window.bottom)
  var offsets = List<(Int, Int)>()
  for row in rows.0..rows.1 + 1 {
    for column in columns.0..columns.1 + 1 {
      invariant every r in rows.0..row, c in columns.0..=columns.1 {
        any at in offsets { at.0 == c * pitch.distance and at.1 == r * height }
      }

      offsets.push((column * pitch.distance, row * height))
    }
  }

  offsets
}

// Returns each offset at which the stamp shows at some time of day.
pub fn Stamp.offsets(self, window: Window) -> List<(Int, Int)> {
  bounds = @figure.bounds()
  (left, right) = (whole(bounds.low.x.floor()), whole(bounds.high.x.ceil()))
  (top, bottom) = (whole(bounds.low.y.floor()), whole(bounds.high.y.ceil()))
  touching(left, right, top, bottom, @pitch, window)
}
