// Rows of indigo dunes. Each dune has a long windward back, and a striped slip face that's washed
// with color.
import random { Rng }
import ./chance
import ./colorways { Dye }
import ./drift { Drift, Laps }
import ./figure { Figure }
import ./geometry { Curve, Line, Point, mix, point, traced }
import ./yardage { Stamp }

// `trough` and `bottom` are heights on the cloth, and a peak is about `rise` above its trough.
pub table Rank | trough: F64 | rise: F64 | bottom: F64 | laps: Laps | stripes: Size {
  great        | 345.0       | 205.0     | 890.0       | 3          | 9
  middle       | 1065.0      | 88.0      | 1190.0      | 2          | 6
  near         | 1145.0      | 66.0      | 1200.0      | 1          | 4
}

pub type Row {
  pub readonly drift: Drift,
  pub readonly rank: Rank,
  dunes: List<Dune>,  // These fill one span.
}

type Dune {
  width: F64,
  back: Curve,   // from the toe of the dune before, up to the peak
  ridge: Curve,  // from the peak, winding down to the toe
  lee: Curve,    // from the peak, down to where the next dune's back hides it
  wash: Dye,
}

// How far along a dune's back the trough is.
const trough_share = 0.4

pub fn Row.new(edit rng: Rng, rank: Rank) -> Row {
  count = match rank {
    :great => 1
    :middle => 2
    :near => rng.between(2, 3)
  }

  size = point(F64(yardage.span / count), rank.rise * chance.between(edit rng, 0.9, 1.1))
  peak = chance.between(edit rng, 0.47, 0.55)
  wind = chance.between(edit rng, 0.2, 0.3)
  var washes: List<Dye> = [:ochre, :green, :rose]
  rng.shuffle(edit washes)

  dunes = List.filled_by(
    count,
    i => Dune(point(F64(i) * size.x, rank.trough), size, peak, wind, washes[i]),
  )
  Row { drift: Drift(edit rng, rank.laps), rank, dunes }
}

// `peak` is how far across the peak is, and `wind` how far the ridge winds, as shares of the width.
fn Dune.new(trough: Point, size: Point, peak: F64, wind: F64, wash: Dye) -> Dune {
  back = fitted(trough, size, [(-0.36, 0.3), (0.08, 0.3), (peak - 0.3, -0.66), (peak, -1)])
  ridge = fitted(trough, size, [(peak, -1), (peak + wind, -0.38), (peak - wind, -0.2), (0.64, 0.3)])
  slope = fitted(trough, size, [(peak, -1), (peak + 0.22, -0.72), (0.86, -0.25), (1, 0)])
  lee = Curve { ..slope, to: back.at(trough_share) + point(size.x, 0) }
  Dune { width: size.x, back, ridge, lee, wash }
}

fn fitted(origin: Point, size: Point, shares: [(F64, F64); 4]) -> Curve {
  at = shares.map(((x, y)) => origin + point(x * size.x, y * size.y))
  Curve { from: at[0], pull: at[1], push: at[2], to: at[3] }
}

// The foot of the slip face runs up the next dune's back, from the toe at 0 to the trough at 1.
fn Dune.foot(self, share: F64) -> Point { @back.at(share * trough_share) + point(@width, 0) }

fn Dune.face(self) -> Line {
  @lee.line() + traced(12, t => @foot(1 - t)) + @ridge.line().reversed()
}

// The body overlaps the next dune's a little, so that no hairline shows between them.
fn Dune.body(self, bottom: F64) -> Line {
  end = @ridge.to + point(24, 0)
  @back.line() + @ridge.line() + [end, point(end.x, bottom), point(@back.from.x, bottom)]
}

// Stripes fan out from the peak, across the slip face.
fn Dune.stripes(self, count: Size) -> List<Line> {
  List.filled_by(count, i => {
    share = F64(i + 1) / F64(count)
    pull = mix(@ridge.pull, @lee.pull, share)
    push = mix(@ridge.push, @lee.push, share)
    Curve { from: @ridge.from, pull, push, to: @foot(share) }.line()
  })
}

// A contour follows the back from its trough, and meets the ridge at `depth`, from 0 to 1.
fn Dune.contour(self, depth: F64) -> Line {
  drop = @ridge.at(depth) - @ridge.from - point(9, 0)
  traced(24, t => @back.at(t) + mix(point(0, drop.y * 0.6), drop, t))
}

// Each layer is a stamp of its own, or one span's bodies would cover the ink of the span before.
pub fn Row.stamps(self) -> List<Stamp> {
  claim result.size == 4 and every stamp in result { stamp.pitch == :each_span }

  // The second layer is the washes, and only they lag.
  claim every i, stamp in result {
    stamp.figure is :sliding(track, _)
      and identical(track, if i == 1 { @drift.wash() } else { @drift.sand() })
  }

  faces = Figure.mark(@dunes.map(dune => dune.face()), :fill(:cotton))
  washes = Figure.group(@dunes.map(dune => Figure.mark([dune.face()], :fill(dune.wash))))
  bodies = Figure.mark(@dunes.map(dune => dune.body(@rank.bottom)), :fill(:indigo))
  stripes = @dunes.flat_map(dune => dune.stripes(@rank.stripes))
  ink = Figure.group([Figure.mark(stripes, :stroke(:indigo, 3.2)), @grains(), @contours()])

  layers: List<Figure> = [
    :sliding(@drift.sand(), faces),
    :sliding(@drift.wash(), washes),
    :sliding(@drift.sand(), bodies),
    :sliding(@drift.sand(), ink),
  ]
  layers.map(figure => Stamp { figure, pitch: :each_span })
}

fn Row.contours(self) -> Figure {
  gap = 7 / @rank.rise
  :group([
    :mark(@dunes.map(dune => dune.contour(gap)), :stroke(:cotton, 3)),
    :mark(@dunes.map(dune => dune.contour(2.3 * gap)), :dots(:cotton, 5.5, 13)),
    :mark(@dunes.map(dune => dune.contour(3.6 * gap)), :stroke(:haze, 2)),
  ])
}

// Faint dots fill the dunes' lower slopes, in rows that are offset by half.
fn Row.grains(self) -> Figure {
  pitch = 20.0
  var rows = List<Line>(), y = @rank.trough + 0.33 * @rank.rise + 14
  while y < @rank.bottom - 4 {
    x = F64(rows.size % 2) * pitch / 2
    rows.push([point(x, y), point(x + F64(yardage.span) - pitch / 2, y)])
    y += 17
  }

  :mark(rows, :dots(:dusk, 5, pitch))
}
