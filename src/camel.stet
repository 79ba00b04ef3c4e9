// Draws one camel walking on the road. Its outlines are those of a grown camel that faces right,
// measured from the point midway between its hips.
import math { pi, tau }
import ./colorways { Dye }
import ./day
import ./figure { Figure, Paint }
import ./gait { Leg, Tick, Walker }
import ./geometry { Line, Point, Pose, circle, line, mix, point, rounded }
import ./motion { Keyframe, Track }
import ./road { Road }

pub type Load = blanket | bales | jars

pub type Role = bearer(Load, cloth: Dye, trim: Dye) | calf

pub data Camel { walker: Walker, role: Role }

const hip_height = 72.0
const withers = point(36, -12)  // The neck hinges here.
const poll = point(28, -48)     // The head turns here, measured from the withers.

// A lead rope runs from one camel's halter to the crupper of the next.
pub const halter = withers + poll + point(18, 6)
pub const crupper = point(-36, -24)

fn Camel.scale(self) -> F64 { F64(@walker.hip(:near_fore)) / 25 }

pub fn Camel.pose(self, road: Road, tick: Tick) -> Pose {
  x = @walker.body(tick)
  hind = road.ground(F64(x + @walker.hip(:near_hind)))
  fore = road.ground(F64(x + @walker.hip(:near_fore)))
  bob = 1.2 * (2 * tau * F64(x) / F64(@walker.stride())).cos()
  Pose {
    at: mix(hind, fore, 0.5) + point(0, bob - hip_height * @scale()),
    angle: (fore.y - hind.y).atan2(fore.x - hind.x).to_degrees(),
  }
}

// The outline begins with the heel and then the toe.
fn Camel.leg(self, road: Road, leg: Leg, tick: Tick) -> Line {
  foot = @walker.foot(leg, tick)
  swung = pi * F64(foot.aloft) / F64(@walker.gait.swing)
  x = F64(foot.spot) + F64(@walker.stride()) * (1 - swung.cos()) / 2
  lift = point(0, -11 * @scale() * swung.sin())
  heel = road.ground(x - 5) + lift
  toe = road.ground(x + (if @role is :calf { 5.0 } else { 10.0 })) + lift

  across = point(@scale(), 0)
  ankle = road.ground(x) + lift + point(0, -7 * @scale())
  hip = @pose(road, tick).apply(point(F64(@walker.hip(leg)), -6 * @scale()))
  bend = if leg.is_fore { 1 + 13 * swung.sin() } else { -8 - 6 * swung.sin() }
  knee = mix(hip, ankle, 0.56) + across * bend
  joints: [(Point, F64); 5] = [
    (ankle, 2.8),
    (mix(knee, ankle, 0.25), 2.6),
    (knee, 4.6),
    (mix(knee, hip, 0.2), 3.8),
    (hip, if leg.is_fore { 10.0 } else { 14.0 }),
  ]

  front = joints.map(((at, girth)) => at + across * girth)
  back = joints.map(((at, girth)) => at - across * girth)
  [heel, toe] + front + back.reversed()
}

fn Camel.legs(self, road: Road, is_near: Bool) -> Figure {
  :group(Leg.all.filter(leg => leg.is_near == is_near).map(leg => {
    outlines = List.filled_by(gait.ticks + 1, tick => @leg(road, leg, tick))
    Figure.bending(motion.evenly(outlines), :fill(if is_near { :cotton } else { :haze }))
  }))
}

fn sized(points: [(F64, F64)], scale: F64) -> Line { line(points).map(at => at * scale) }

fn hide(corners: [(F64, F64)], scale: F64) -> Figure {
  :mark([rounded(sized(corners, scale))], :fill(:cotton))
}

const torso: List<(F64, F64)> = [
  (-42, 0),
  (-43, -24),
  (-27, -33),
  (-16, -60),
  (5, -61),
  (18, -35),
  (34, -28),
  (42, -10),
  (35, 10),
  (8, 14),
  (-15, 3),
  (-30, 12),
]

const tail: List<(F64, F64)> = [
  (-37, -24),
  (-47, -18),
  (-48, 2),
  (-53, 20),
  (-44, 14),
  (-45, -10),
  (-38, -16),
]

const neck: List<(F64, F64)> = [
  (-14, -20),
  (7, -8),
  (19, -11),
  (21, -32),
  (20, -52),
  (31, -56),
  (35, -44),
  (35, -22),
  (30, 5),
  (12, 15),
  (-14, 12),
]

const skull: List<(F64, F64)> = [
  (-8, -6),
  (1, -10),
  (11, -7),
  (25, -6),
  (29, 1),
  (26, 8),
  (13, 6),
  (2, 10),
  (-8, 5),
]

const ear: List<(F64, F64)> = [(-7, -2), (-13, -15), (-11, -16), (1, -7)]

// A calf's head is large for its body, which also makes its glance easier to see.
fn Camel.head(self) -> Figure {
  size = if @role is :calf { 0.8 } else { 1.0 }
  parts: List<(Line, Paint)> = [
    (rounded(sized(skull, size)), :fill(:cotton)),
    (rounded(sized(ear, size)), :fill(:cotton)),
    (circle(point(7, -2) * size, 1.8), :fill(:indigo)),
    (sized([(28, 3), (19, 2.5)], size), :stroke(:indigo, 1)),  // the mouth
  ]

  head: Figure = if @role is :calf {
    // The muzzle swings up and over, and the head rolls as it goes, to end the right way up.
    rolling =
      parts.map(((outline, paint)) => Figure.bending(glance(outline, rolled(outline)), paint))
    :turning(glance(0.0, -148.0), :group(rolling))
  } else {
    :group(parts.map(((outline, paint)) => Figure.mark([outline], paint)))
  }

  var whole = Figure.group([hide(neck, @scale()), :placed(Pose { at: poll * @scale() }, head)])
  if @role is :calf { whole = :turning(glance(0.0, -14.0), whole) }

  :placed(Pose { at: withers * @scale() }, whole)
}

// Mirrors an outline from top to bottom. If each point went to its own image, the shape would be
// flat halfway there. So the image runs the other way, and begins where the points move least.
fn rolled(outline: Line) -> Line {
  // Rounding comes first, or the image could be printed a tenth off the true one.
  image = outline.reversed().map(at => point(at.snapped().x, -at.snapped().y))
  choices = List.filled_by(image.size, start => image[start..] + image[..start])
  choices.min_by(choice => travel(outline, choice)) else panic("an outline has points")
}

fn travel(from: Line, to: Line) -> F64 {
  var total = 0.0
  for i, at in from { total += (to[i] - at).length() }
  total
}

// The calf looks round as the oasis's hour strikes, and keeps looking while it comes apart.
fn glance<T: Copy>(ahead: T, back: T) -> Track<T> {
  // The loop opens at 21:00, and a minute takes 1000 / 24 ms. So the calf faces ahead until 5:00
  // (20_000), and again from 6:46 (24_416, rounded down) until the loop ends.
  claim result.holds(ahead, 0, 20_000) and result.holds(ahead, 24_416, 60_000)

  // It looks back from just before 5:15 (20_600) until 6:21 (23_375).
  claim result.holds(back, 20_600, 23_375)

  (whole, dawn) = (day.oasis_hour * day.hour_ms, day.dawn * day.hour_ms)
  moments = [
    (0, ahead),
    (whole, ahead),
    (whole + 600, back),
    (dawn + 900, back),
    (dawn + 1900, ahead),
    (day.length_ms, ahead),
  ]
  Track { frames: moments.map(((ms, value)) => Keyframe { ms, value, ease: :smooth }) }
}

// Like everything else on the cloth, a load's color is a little off its outline.
fn misprinted(outline: Line, dye: Dye) -> Figure {
  :group([
    :mark([outline.map(at => at + point(-2.5, 1.5))], :fill(dye)),
    :mark([outline + [outline[0]]], :stroke(:indigo, 1.8)),
  ])
}

fn Load.figure(self, cloth: Dye, trim: Dye) -> Figure {
  blanket = line([(-24, -12), (-25, -42), (-17, -57), (-6, -62), (5, -58), (15, -42), (15, -12)])
  goods: List<Figure> = match self {
    :blanket => [
      misprinted(line([(-4, -51), (7, -36), (-4, -21), (-15, -36)]), trim),
      :mark([line([(-23, -6), (14, -6)])], :dots(trim, 5, 7.2)),
    ]
    :bales => [
      misprinted(line([(-16, -42), (8, -42), (8, -19), (-16, -19)]), trim),
      :mark([line([(-16, -42), (8, -19)]), line([(8, -42), (-16, -19)])], :stroke(:indigo, 1.5)),
      misprinted(circle(point(-13, -67), 9), trim),
      misprinted(circle(point(5, -67), 9), trim),
    ]
    :jars => [-14.0, 6.0].map(x => {
      jar = rounded(line([
        (-7, -19),
        (7, -19),
        (1, -12),
        (12, -1),
        (6, 14),
        (-6, 14),
        (-12, -1),
        (-1, -12),
      ]))
      Figure.placed(Pose { at: point(x, -22) }, misprinted(jar, trim))
    })
  }

  :group([misprinted(blanket, cloth)] + goods)
}

// The figure is measured on the road's sand.
pub fn Camel.figure(self, road: Road) -> Figure {
  dress = match @role {
    :bearer(load, cloth, trim) => load.figure(cloth, trim)
    :calf => misprinted(line([(-2, -27), (6, -16), (-2, -5), (-10, -16)]), :rose)
  }

  poses = List.filled_by(gait.ticks + 1, tick => @pose(road, tick))
  body = Figure.group([hide(tail, @scale()), hide(torso, @scale()), @head(), dress])
  tilted = Figure.turning(motion.evenly(poses.map(pose => pose.angle)), body)
  carried = Figure.sliding(motion.evenly(poses.map(pose => pose.at)), tilted)
  :group([@legs(road, is_near: false), @legs(road, is_near: true), carried])
}
