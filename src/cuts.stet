// The shapes that patches are cut in. None looks like much alone. Each is drawn pointing up, around
// its middle, except that fronds, gores and rays stand on their origin.
import math { pi }
import random { Rng }
import ./chance
import ./geometry { Line, Point, circle, line, point, rounded, traced }

pub type Cut =
  // palms
  | left_frond
  | right_frond
  | cup
  | date
  // walls, battlements and domes
  | brick
  | spike
  | narrow_gore
  | wide_gore
  // the doorway and its light
  | great_disk
  | great_square
  | disk
  | square
  | ray
  // the well
  | stone
  | rod
  | bead
  | stud
  | ripple  // the pool

pub const frond_length = 112.0

pub type Leaf = smooth | toothed | lobed
pub type Carving = lozenge | cross | ring | chevrons

// How the carver of one cloth shaped its patches.
pub data Hand { leaf: Leaf, bow: F64, carving: Carving }

pub fn Hand.new(edit rng: Rng) -> Hand {
  Hand {
    leaf: chance.pick(edit rng, Leaf.all),
    bow: chance.between(edit rng, 17, 23),
    carving: chance.pick(edit rng, Carving.all),
  }
}

pub fn Hand.outline(self, cut: Cut) -> Line {
  match cut {
    :left_frond => @frond(1)
    :right_frond => @frond(-1)
    :cup => line([(-15, -18), (0, -12), (15, -18), (7, 18), (-7, 18)])
    :date => circle(point(0, 0), 8)
    :brick => oblong(42, 42)
    :spike => line([(0, -13), (7.5, 12), (-7.5, 12)])
    :narrow_gore => gore(66, 8.6)
    :wide_gore => gore(46, 17.5)
    :great_disk => circle(point(0, 0), 32)
    :great_square => oblong(64, 64)
    :disk => circle(point(0, 0), 22)
    :square => oblong(44, 44)
    :ray => line([(-1.4, 0), (-3.2, -62), (0, -84), (3.2, -62), (1.4, 0)])
    :stone => line([(-8, -8), (8, -8), (11, 0), (8, 8), (-8, 8), (-11, 0)])
    :rod => oblong(9, 30)
    :bead => circle(point(0, 0), 4)
    :stud => oblong(19, 25)
    :ripple => rounded(line([(-44, 0), (-14, -7), (14, -7), (44, 0), (14, 7), (-14, 7)]))
  }
}

// The lines that are reserved in wax inside a patch.
pub fn Hand.engraving(self, cut: Cut) -> List<Line> {
  match cut {
    :left_frond => [traced(10, t => @rib(1, 0.1 + 0.75 * t))]
    :right_frond => [traced(10, t => @rib(-1, 0.1 + 0.75 * t))]
    :brick => match @carving {
      :lozenge => [line([(0, -9), (9, 0), (0, 9), (-9, 0), (0, -9)])]
      :cross => [line([(-7, -7), (7, 7)]), line([(7, -7), (-7, 7)])]
      :ring => [circle(point(0, 0), 7)]
      :chevrons => [line([(-9, 0), (0, -8), (9, 0)]), line([(-9, 9), (0, 1), (9, 9)])]
    }
    else => []
  }
}

fn oblong(width: F64, height: F64) -> Line {
  (x, y) = (width / 2, height / 2)
  line([(-x, -y), (x, -y), (x, y), (-x, y)])
}

fn gore(radius: F64, angle: F64) -> Line {
  traced(4, t => point(0, -radius).turned(angle * (t - 0.5))) + [point(0, 0)]
}

fn Hand.rib(self, side: F64, t: F64) -> Point {
  point(side * @bow * 4 * t * (1 - t), -frond_length * t)
}

fn Hand.frond(self, side: F64) -> Line { @frond_edge(side, 90) + @frond_edge(side, -90).reversed() }

fn Hand.frond_edge(self, side: F64, outward: F64) -> Line {
  List.filled_by(33, i => {
    t = F64(i) / 32
    fullness = match @leaf {
      :smooth => 11.0
      :toothed => [5.0, 9.0, 12.5, 15.5][i % 4]
      :lobed => [7.0, 12.5, 14.0, 12.5][i % 4]
    }

    along = @rib(side, t + 0.01) - @rib(side, t)
    @rib(side, t) + along.turned(outward) / along.length() * (fullness * (pi * t).sin())
  })
}

test "every cut has an area, so every patch can be seen" (seed: u64, cut: Cut) {
  var rng = random.new(seed), area = 0.0
  outline = Hand(edit rng).outline(cut)
  for i, at in outline {
    next = outline[(i + 1) % outline.size]
    area += (at.x * next.y - next.x * at.y) / 2
  }

  expect area.abs() > 40
}
