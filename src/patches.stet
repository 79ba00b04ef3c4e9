// The loose patches of color. They lag behind their outlines all day, and gather before dawn.
import ./cuts { Hand }
import ./day
import ./drift { Drift }
import ./figure { Figure }
import ./geometry { Line, Point, Pose, point }
import ./motion { Keyframe, Track }
import ./oasis { Kind, Slot }
import ./ornament { Motif, Ornament }
import ./yardage { Stamp }

// The patches leave the dunes after one hour, and are back by the other.
const parting_hour = day.oasis_hour - 2
const return_hour = day.dawn + 2

// `home` is measured on the sand that `drift` moves, and `place`, in the oasis, on the cloth.
pub data Patch { kind: Kind, drift: Drift, home: Pose, place: Pose }

// Makes a patch for every slot, with a home in the ornament. The kinds stay in the oasis's order.
pub fn scatter(slots: [Slot], design: Ornament) -> List<Patch> {
  claim result.size == slots.size
  claim every patch in result {
    identical(patch.drift, design.drift(ornament.motif(patch.kind.cut)))
  }

  var patches = List<Patch>()
  groups = slots.group_by(slot => slot.kind)
  for kind, alike in groups {
    invariant patches.size == slots.count(slot => not _rest.has(slot.kind))

    prove alike.size == slots.count(slot => slot.kind == kind)

    // Pairing them off from left to right keeps the journeys short.
    drift = design.drift(ornament.motif(kind.cut))
    places = alike.map(slot => slot.pose).sorted_by(place => place.at.x)
    nearest = homes(kind, alike.size, design).map(home => beside_oasis(home, drift))
    spec before = patches.size
    for i, home in nearest.sorted_by(each => each.at.x) {
      invariant patches.size == before + i

      patches.push(Patch { kind, drift, home, place: places[i] })
    }
  }

  patches
}

// A home recurs in every repeat. This picks the one that passes nearest to the oasis in its hour.
fn beside_oasis(home: Pose, drift: Drift) -> Pose {
  ahead = home.at.x + drift.sand_at(day.oasis_hour).x - oasis.middle
  Pose { ..home, at: home.at - point(nearest_multiple(ahead, F64(yardage.width)), 0) }
}

fn nearest_multiple(value: F64, step: F64) -> F64 { (value / step).round() * step }

fn homes(kind: Kind, count: Size, design: Ornament) -> List<Pose> {
  require count % yardage.spans == 0

  per_span = count / yardage.spans
  List.filled_by(count, i => {
    home = design.home(kind.cut, i % per_span, per_span)
    Pose { ..home, at: home.at + point(F64(i / per_span * yardage.span), 0) }
  })
}

fn Patch.trailing(self, hour: Int) -> Keyframe<Point> {
  Keyframe { ms: hour * day.hour_ms, value: @home.at + @drift.color_at(hour), ease: :settling }
}

type Journey { leaves: Int, arrives: Int, departs: Int, returns: Int }

// The oasis is built from the ground up, and its light comes last. It blows away from the top.
fn Patch.journey(self) -> Journey {
  height = (1000 - @place.at.y).to_int(0, 700) else panic("the oasis is in the cloth's middle")
  (late, lingers) = if @kind.dye == :lamp { (900, 900) } else { (100 + height, 800 - height) }
  Journey {
    leaves: parting_hour * day.hour_ms + late,
    arrives: day.oasis_hour * day.hour_ms - 1000 + late,
    departs: day.dawn * day.hour_ms + lingers,
    returns: return_hour * day.hour_ms,
  }
}

fn Patch.route(self) -> Track<Point> {
  // It's an hour behind its outline until three at night, and again from eight in the morning.
  // Hours count from 21:00, so those are 6 and 11.
  claim every hour in 0..=day.hours {
    if hour <= 6 or hour >= 11 {
      result.reaches(@home.at + (@drift.sand_at(hour - 1) + @drift.slip), hour * day.hour_ms)
    }
  }

  // It stands in the oasis from five (20_000 ms) until six (22_500).
  claim result.holds(@place.at, 20_000, 22_500)

  journey = @journey()
  var frames = List.filled_by(parting_hour + 1, hour => @trailing(hour))
  frames.extend([
    Keyframe { ..@trailing(parting_hour), ms: journey.leaves },
    Keyframe { ms: journey.arrives, value: @place.at, ease: :smooth },
    Keyframe { ms: journey.departs, value: @place.at },
    Keyframe { ..@trailing(return_hour), ease: :loosening },
  ])
  for hour in return_hour + 1..=day.hours { frames.push(@trailing(hour)) }
  Track { frames }
}

// A patch turns only on its journeys, and by the shorter way.
fn Patch.bearing(self) -> Track<F64> {
  // It has its home's angle until three at night (15_000 ms) and from eight (27_500), and it
  // doesn't turn from five (20_000) until six (22_500).
  claim result.holds(@home.angle, 0, 15_000) and result.holds(@home.angle, 27_500, 60_000)
  claim result.holds(result.frames[2].value, 20_000, 22_500)

  journey = @journey()
  placed = @place.angle - nearest_multiple(@place.angle - @home.angle, 360)
  Track {
    frames: [
      Keyframe { ms: 0, value: @home.angle },
      Keyframe { ms: journey.leaves, value: @home.angle },
      Keyframe { ms: journey.arrives, value: placed, ease: :smooth },
      Keyframe { ms: journey.departs, value: placed },
      Keyframe { ms: journey.returns, value: @home.angle, ease: :loosening },
      Keyframe { ms: day.length_ms, value: @home.angle },
    ],
  }
}

fn swatch(kind: Kind, hand: Hand) -> Figure {
  // Nothing moves within it.
  claim result is :mark(_, _)
    or (result is :group(parts) and every part in parts { part is :mark(_, _) })

  color = Figure.mark([hand.outline(kind.cut)], :fill(kind.dye))
  engraving = hand.engraving(kind.cut)
  if engraving.is_empty() { color } else { :group([color, :mark(engraving, :stroke(:indigo, 2))]) }
}

pub fn Patch.stamp(self, hand: Hand) -> Stamp {
  // It's one swatch that only slides and turns, so it can't grow or change color.
  claim result.figure is :sliding(path, :turning(angles, inner))
    and identical(path, @route())
    and identical(angles, @bearing())
    and identical(inner, swatch(@kind, hand))

  turned = Figure.turning(@bearing(), swatch(@kind, hand))
  Stamp { figure: :sliding(@route(), turned), pitch: :each_repeat }
}

// The outlines are part of the indigo print, so they step with the sand.
pub fn outlines(patches: [Patch], motif: Motif, design: Ornament, hand: Hand) -> Stamp {
  claim result.figure is :sliding(track, _) and identical(track, design.drift(motif).sand())

  var lines = List<Line>()
  for patch in patches {
    if ornament.motif(patch.kind.cut) != motif { continue }
    outline = hand.outline(patch.kind.cut).map(at => patch.home.apply(at))
    lines.push(outline + [outline[0]])
  }

  drawn = Figure.mark(lines, :stroke(:haze, 1.4))
  Stamp { figure: :sliding(design.drift(motif).sand(), drawn), pitch: :each_repeat }
}
