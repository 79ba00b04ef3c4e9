// The long, low dune that the caravan walks on.
import math { tau }
import random { Rng }
import ./chance
import ./drift { Drift }
import ./figure { Figure }
import ./geometry { Line, Point, point }
import ./yardage { Stamp }

pub const laps = 1

// The crest is drawn through a point at every multiple of this.
pub const grain = 5

const level = 845.0
const bottom = 1125.0

pub type Road { pub readonly drift: Drift, swell: F64, ripple: F64, phase: F64 }

pub fn Road.new(edit rng: Rng) -> Road {
  Road {
    drift: Drift(edit rng, laps),
    swell: chance.between(edit rng, 8, 12),
    ripple: chance.between(edit rng, 1.5, 3),
    phase: chance.between(edit rng, 0, tau),
  }
}

// Returns the crest's point at `x`. Both are measured on the sand, and so move with it.
pub fn Road.ground(self, x: F64) -> Point {
  angle = tau * x / F64(yardage.span) + @phase
  point(x, level + @swell * angle.sin() + @ripple * (2 * angle).sin())
}

// Runs a little past the span, so that no hairline shows between impressions.
fn Road.body(self) -> Line {
  end = yardage.span + 5 * grain
  @contour(0, end) + [point(F64(end), bottom), point(0, bottom)]
}

fn Road.contour(self, depth: F64, end: Size = yardage.span) -> Line {
  List.filled_by(end / grain + 1, i => @ground(F64(i * grain)) + point(0, depth))
}

pub fn Road.stamps(self) -> List<Stamp> {
  claim result.size == 2 and every stamp in result { stamp.pitch == :each_span }
  claim every stamp in result {
    stamp.figure is :sliding(track, _) and identical(track, @drift.sand())
  }

  ripples = List.filled_by(13, i => @contour(22 + 17 * F64(i)))
  layers: List<Figure> = [
    :mark([@body()], :fill(:dusk)),
    :group([:mark([@contour(2)], :stroke(:haze, 4)), :mark(ripples, :stroke(:indigo, 2.5))]),
  ]
  layers.map(layer => Stamp { figure: :sliding(@drift.sand(), layer), pitch: :each_span })
}
