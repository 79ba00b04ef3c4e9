// Hides the oasis in plain sight. Each span of dunes gets a third of every kind of patch, and shows
// them in rings, as a sun, a flower and a wheel, or in a chain along the road.
import math { pi }
import random { Rng }
import ./chance
import ./cuts { Cut }
import ./drift { Drift }
import ./figure { Figure }
import ./geometry { Line, Point, Pose, circle, point, traced }
import ./road { Road }
import ./yardage { Stamp }

pub type Motif = sun | flower | wheel | chain

pub table motif(cut: Cut) -> Motif {
  :great_disk or :disk or :ray or :narrow_gore or :wide_gore or :spike => :sun
  :left_frond or :right_frond or :cup or :date => :flower
  :brick or :great_square or :square or :stud or :rod or :bead => :wheel
  :ripple or :stone                            => :chain
}

pub type Ornament {
  dunes: Drift,
  road: Road,
  sweep: F64,      // how far the flower's fronds are swept round from straight outward
  is_woven: Bool,  // whether they cross each other, or all whirl one way
  brick_angle: F64,
  scallops: Size,  // how many there are around each medallion
}

pub fn Ornament.new(edit rng: Rng, dunes: Drift, road: Road) -> Ornament {
  Ornament {
    dunes,
    road,
    sweep: chance.between(edit rng, 88, 104),
    is_woven: rng.chance(0.4),
    brick_angle: chance.pick(edit rng, [45.0, 45.0, 0.0, 22.0]),
    scallops: 6 * rng.between(3, 6),
  }
}

// Returns the sand that a motif is printed on.
pub fn Ornament.drift(self, printed: Motif) -> Drift {
  if printed == :chain { @road.drift } else { @dunes }
}

// These are measured on the great dunes.
const sun_center = point(22, 174)
const flower_center = point(135, 522)
const wheel_center = point(435, 556)

// Returns where the `index`th of a span's `count` patches of this cut lies.
pub fn Ornament.home(self, cut: Cut, index: Size, count: Size) -> Pose {
  on = F64(index) / F64(count)
  between = (F64(index) + 0.5) / F64(count)
  match cut {
    :great_disk | :disk => Pose { at: sun_center }
    :ray => ring(sun_center, 18, between, 0)
    :narrow_gore => ring(sun_center, 8, on, 0)
    :wide_gore => ring(sun_center, 28, on, 0)
    :spike => ring(sun_center, 90, on, 0)
    :date => ring(flower_center, 17, on, 0)
    :cup => ring(flower_center, 47, on, 0)
    :left_frond => ring(flower_center, 68, on, -@sweep)
    :right_frond if @is_woven => ring(flower_center, 68, on, @sweep)
    :right_frond => tip_to_base(ring(flower_center, 68, between, -@sweep))
    :great_square | :stud => Pose { at: wheel_center }
    :square => Pose { at: wheel_center, angle: 45 }
    :rod => ring(wheel_center, 55, on, 90)
    :bead => ring(wheel_center, 56, between, 0)
    :brick => ring(wheel_center, 95, on, @brick_angle)
    :ripple => @link(on)
    :stone => @link(between)
  }
}

// Laid the other way round, a right frond curves as a left one does.
fn tip_to_base(pose: Pose) -> Pose {
  Pose { at: pose.apply(point(0, -cuts.frond_length)), angle: pose.angle + 180 }
}

// The scalloped grounds that the rings are printed on.
pub fn Ornament.medallions(self) -> Stamp {
  halo = List.filled_by(@scallops, i => {
    circle(ring(sun_center, 126, F64(i) / F64(@scallops), 0).at, 4)
  })

  grounds = Figure.group([
    :mark([@scalloped(sun_center, 112)] + halo, :fill(:indigo)),
    :mark([@scalloped(flower_center, 136), @scalloped(wheel_center, 124)], :fill(:dusk)),
  ])
  Stamp { figure: :sliding(@dunes.sand(), grounds), pitch: :each_span }
}

fn Ornament.scalloped(self, center: Point, radius: F64) -> Line {
  traced(
    8 * @scallops,
    t => ring(center, radius + 9 * (pi * F64(@scallops) * t).sin().abs(), t, 0).at,
  )
}

// `around` is a share of the whole ring, and `angle` is measured from straight outward.
fn ring(center: Point, radius: F64, around: F64, angle: F64) -> Pose {
  Pose { at: center + point(0, -radius).turned(360 * around), angle: 360 * around + angle }
}

fn Ornament.link(self, along: F64) -> Pose {
  x = along * F64(yardage.span)
  slope = @road.ground(x + 1) - @road.ground(x - 1)
  Pose { at: @road.ground(x) + point(0, 64), angle: slope.y.atan2(slope.x).to_degrees() }
}
