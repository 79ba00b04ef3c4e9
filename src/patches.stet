// The loose patches of color.
import ./cuts { Hand }
import ./figure { Figure }
import ./oasis { Kind, Piece }
import ./yardage { Stamp }

fn swatch(kind: Kind, hand: Hand) -> Figure {
  color = Figure.mark([hand.outline(kind.cut)], :fill(kind.dye))
  engraving = hand.engraving(kind.cut)
  if engraving.is_empty() { color } else { :group([color, :mark(engraving, :stroke(:indigo, 2))]) }
}

pub fn stamp(piece: Piece, hand: Hand) -> Stamp {
  Stamp { figure: :placed(piece.pose, swatch(piece.kind, hand)), pitch: :each_repeat }
}
