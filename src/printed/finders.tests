// What this folder's tests share. They try the rules in NOTES.md on the SVG that's printed. Each
// part is found by how it looks and moves, and times are written out, so that the tests don't
// follow a slip in the code. Times are in ms from 21:00, when the loop opens.
import ../cuts { Cut, Hand }
import ../geometry { Bounds, Line }
import ../scene { box_of }
import ../viewer { Print, Shape, Stamp }

pub const hour_ms = 2500

pub type Instant = Int where 0 <= it <= 60_000

// From five until six in the morning.
pub type BeforeDawn = Int where 20_000 <= it <= 22_500

pub fn is_patch(stamp: Stamp) -> Bool { stamp.motions() == [:slide, :turn] }

// A patch at one moment. Left and right fronds aren't told apart.
pub data PrintedPatch { cut: Cut, shape: Shape, box: Bounds, stamp: Size }

fn perimeter(outline: Line) -> F64 {
  var length = 0.0
  for i, at in outline { length += (outline[(i + 1) % outline.size] - at).length() }
  length
}

pub fn patches_at(print: Print, ms: Int) -> List<PrintedPatch> {
  hand = Hand { leaf: :smooth, bow: 20, carving: :ring }
  samples = Cut.all.filter(cut => cut != :right_frond).map(cut => (cut, hand.outline(cut)))
  var found = List<PrintedPatch>()
  for i, stamp in print.stamps {
    if not is_patch(stamp) { continue }
    shape = copy stamp.shapes(ms)[0]
    alike = samples.filter(((_, outline)) => outline.size == shape.points.size)
    nearest = alike.min_by(((_, outline)) => (perimeter(outline) - perimeter(shape.points)).abs())
    cut = nearest?.0 else panic("a patch is of no known cut")
    found.push(PrintedPatch { cut, shape, box: box_of([shape]), stamp: i })
  }

  found
}

pub fn box_around(parts: [PrintedPatch]) -> Bounds { box_of(parts.map(patch => patch.shape)) }

// Whatever slides as a whole, below the band of hours.
pub fn is_on_the_dunes(stamp: Stamp) -> Bool {
  stamp.motions() == [:slide] and box_of(stamp.shapes(0)).high.y > 100
}

pub fn is_outlines(stamp: Stamp) -> Bool {
  is_on_the_dunes(stamp)
    and stamp.shapes(0)
      .all(shape => shape.ink.width is not none and shape.points.first() == shape.points.last())
}
