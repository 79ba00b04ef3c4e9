// The loose patches of color, and the outlines that they lag behind.
import ./cuts { Hand }
import ./day
import ./drift { Drift }
import ./figure { Figure }
import ./geometry { Line, Point, Pose, point }
import ./motion { Keyframe, Track }
import ./oasis { Kind, Piece }
import ./ornament { Motif, Ornament }
import ./yardage { Stamp }

// `home` is measured on the sand that `drift` moves.
pub data Patch { kind: Kind, drift: Drift, home: Pose }

// Gives every piece of the oasis a home in the ornament. The kinds stay in the oasis's order.
pub fn scatter(pieces: [Piece], design: Ornament) -> List<Patch> {
  var patches = List<Patch>()
  for kind, alike in pieces.group_by(piece => piece.kind) {
    drift = design.drift(ornament.motif(kind.cut))
    for home in homes(kind, alike.size, design) { patches.push(Patch { kind, drift, home }) }
  }

  patches
}

fn homes(kind: Kind, count: Size, design: Ornament) -> List<Pose> {
  require count % yardage.spans == 0

  per_span = count / yardage.spans
  List.filled_by(count, i => {
    home = design.home(kind.cut, i % per_span, per_span)
    Pose { ..home, at: home.at + point(F64(i / per_span * yardage.span), 0) }
  })
}

fn Patch.trailing(self, hour: Int) -> Keyframe<Point> {
  Keyframe { ms: hour * day.hour_ms, value: @home.at + @drift.color_at(hour), ease: :settling }
}

fn Patch.route(self) -> Track<Point> {
  Track { frames: List.filled_by(day.hours + 1, hour => @trailing(hour)) }
}

fn swatch(kind: Kind, hand: Hand) -> Figure {
  color = Figure.mark([hand.outline(kind.cut)], :fill(kind.dye))
  engraving = hand.engraving(kind.cut)
  if engraving.is_empty() { color } else { :group([color, :mark(engraving, :stroke(:indigo, 2))]) }
}

pub fn Patch.stamp(self, hand: Hand) -> Stamp {
  turned = Figure.placed(Pose { at: point(0, 0), angle: @home.angle }, swatch(@kind, hand))
  Stamp { figure: :sliding(@route(), turned), pitch: :each_repeat }
}

// The outlines are part of the indigo print, so they step with the sand.
pub fn outlines(patches: [Patch], motif: Motif, design: Ornament, hand: Hand) -> Stamp {
  var lines = List<Line>()
  for patch in patches {
    if ornament.motif(patch.kind.cut) != motif { continue }
    outline = hand.outline(patch.kind.cut).map(at => patch.home.apply(at))
    lines.push(outline + [outline[0]])
  }

  drawn = Figure.mark(lines, :stroke(:haze, 1.4))
  Stamp { figure: :sliding(design.drift(motif).sand(), drawn), pitch: :each_repeat }
}
