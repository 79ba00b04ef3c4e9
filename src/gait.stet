// Where a camel's feet fall. Distances are measured along the road's own sand, so a foot that keeps
// its distance rides with the sand when that shifts. Time is in ticks.
import ./road
import ./yardage

// The road carries the caravan part of the way across the cloth, and it walks the rest.
pub const days_walk = yardage.width - road.laps * yardage.span

// A camel covers one grain in a tick, so that feet land exactly on the points of the road's crest.
pub const speed = road.grain
pub const ticks = days_walk / speed

pub type Tick = Int where 0 <= it <= ticks

// A stride takes `cycle` ticks, and a foot is in the air for the last `swing` of them.
pub table Gait | cycle: Int | swing: Int {
  plod         | 12         | 5
  toddle       | 8          | 3
}

pub table Leg | is_near: Bool | is_fore: Bool {
  near_hind   | true          | false
  near_fore   | true          | true
  far_hind    | false         | false
  far_fore    | false         | true
}

// `start` is where the body is at tick 0, in grains. It also sets the stride's phase.
pub type Start = Int where -10_000 <= it <= 10_000
pub data Walker { gait: Gait, start: Start }

// `spot` is where the foot last came down, and `aloft` is how many ticks ago it left there.
pub data Foot { spot: Int, aloft: Int }

pub fn Walker.body(self, tick: Tick) -> Int { (@start + tick) * speed }

pub fn Walker.stride(self) -> Int { @gait.cycle * speed }

// Like a real camel, it moves both legs of one side nearly together, with the hind leg first.
pub fn Walker.foot(self, leg: Leg, tick: Tick) -> Foot {
  delay = (if leg.is_near { 0 } else { @gait.cycle / 2 }) + (if leg.is_fore { 1 } else { 0 })
  since_landing = (@start + tick - delay).floor_mod(@gait.cycle)
  stance = @gait.cycle - @gait.swing
  Foot {
    spot: @body(tick) + @hip(leg) + (stance / 2 - since_landing) * speed,
    aloft: max(since_landing - stance, 0),
  }
}

// How far ahead of the body's middle a leg is joined on.
pub fn Walker.hip(self, leg: Leg) -> Int {
  grains = match @gait {
    :plod => 5
    :toddle => 3
  }

  if leg.is_fore { grains * road.grain } else { -grains * road.grain }
}

pub proof fn a_planted_foot_never_slides(walker: Walker, leg: Leg, tick: Tick) {
  require tick < ticks
  require walker.foot(leg, tick).aloft == 0 and walker.foot(leg, tick + 1).aloft == 0
  claim walker.foot(leg, tick).spot == walker.foot(leg, tick + 1).spot
}

// Camel.leg swings a foot forward by one stride, so that's where it has to come down.
pub proof fn a_foot_lands_one_stride_on(walker: Walker, leg: Leg, tick: Tick) {
  require tick < ticks
  require walker.foot(leg, tick).aloft > 0 and walker.foot(leg, tick + 1).aloft == 0
  claim walker.foot(leg, tick + 1).spot == walker.foot(leg, tick).spot + walker.stride()
}

pub proof fn a_fore_foot_and_a_hind_foot_are_always_down(walker: Walker, tick: Tick) {
  claim walker.foot(:near_fore, tick).aloft == 0 or walker.foot(:far_fore, tick).aloft == 0
  claim walker.foot(:near_hind, tick).aloft == 0 or walker.foot(:far_hind, tick).aloft == 0
}

pub proof fn the_day_ends_in_the_step_that_it_began_with(walker: Walker, leg: Leg) {
  claim walker.foot(leg, ticks).aloft == walker.foot(leg, 0).aloft
  claim walker.foot(leg, ticks).spot + road.laps * yardage.span
    == walker.foot(leg, 0).spot + yardage.width
}
