// The veins where the wax cracked and let dye in. They belong to the cloth, so they never move.
// A crack wanders, forks, and stops where it meets an older one, even across an edge.
import random { Rng }
import ./chance
import ./colorways { Dye }
import ./figure { Figure }
import ./geometry { Line, Point, point }
import ./yardage { Stamp }

// `reach` is the most steps that a crack takes.
table Weight | dye: Dye | width: F64 | reach: Size {
  trunk      | :dusk    | 1.2        | 70
  branch     | :dusk    | 0.8        | 28
  hair       | :haze    | 0.55       | 12
}

const plot = 150  // One trunk starts in each square of this size.
const step = 9.0
const cell_size = 6

type Fork { at: Point, heading: F64 }
type Wax { cracked: Set<(Int, Int)> = Set(), forks: List<Fork> = [] }

fn cell(at: Point) -> (Int, Int) {
  x = at.x.floor().to_int() else panic("a crack is finite")
  y = at.y.floor().to_int() else panic("a crack is finite")
  (x.floor_mod(yardage.width) / cell_size, y.floor_mod(yardage.height) / cell_size)
}

fn Wax.crack(edit self, edit rng: Rng, from: Fork, reach: Size) -> Line {
  var vein: Line = [from.at], at = from.at, heading = from.heading
  for i in 0..rng.between(reach / 2, reach) {
    heading += chance.between(edit rng, -11, 11)
    at += point(0, step).turned(heading + chance.between(edit rng, -28, 28))
    vein.push(at)

    // The first steps are still beside the crack that this one forked from.
    if i >= 2 and @cracked.has(cell(at)) { break }
    @cracked.add(cell(at))
    if rng.chance(0.11) {
      aside = chance.pick(edit rng, [-1.0, 1.0]) * chance.between(edit rng, 30, 85)
      @forks.push(Fork { at, heading: heading + aside })
    }
  }

  vein
}

pub fn veins(edit rng: Rng) -> Stamp {
  // Most cracks run roughly the way that the cloth was folded.
  fold = chance.between(edit rng, -60, 60)
  var wax = Wax {}
  for x in 0..yardage.width by plot {
    for y in 0..yardage.height by plot {
      at = point(F64(x + rng.below(plot)), F64(y + rng.below(plot)))
      wax.forks.push(Fork { at, heading: fold + chance.between(edit rng, -45, 45) })
    }
  }

  layers = Weight.all.map(weight => {
    starts = replace(edit wax.forks, [])
    cracks = starts.map(start => wax.crack(edit rng, start, weight.reach))
    Figure.mark(cracks, :stroke(weight.dye, weight.width))
  })

  Stamp { figure: :group(layers), pitch: :each_repeat }
}
