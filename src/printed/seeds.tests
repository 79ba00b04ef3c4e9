// Another seed gives other veins and another place. ../pinned.tests holds each seed to its cloth.
import ../geometry { Line }
import ../viewer { Print }
import ./finders { patches_at }

// The veins are printed over everything else, and they keep still.
fn veins(print: Print) -> List<Line> {
  last = print.stamps[print.stamps.size - 1]
  expect last.motions().is_empty() and last.shapes(0).size > 100
  expect last.shapes(0).all(shape => shape.ink.width is some(width) and 0 < width < 2)
  last.shapes(0).map(shape => shape.points)
}

// Where the palms' trunks stand and lean. Even the very same oasis would have other heights on
// another road, and other fronds from another carver's hand.
fn trunks(print: Print) -> List<F64> {
  patches_at(print, 20_000)
    .filter(patch => patch.cut == :cup)
    .map(patch => patch.box.low.x)
    .sorted()
}

type Bit = Int where 0 <= it < 64

test "every bit of the seed changes all the veins, and the oasis's place" (seed: u64, bit: Bit) {
  set_time_limit(120s)
  (one, other) = (Print(seed), Print(seed ^ (u64(1) << bit)))
  others = veins(other)
  expect veins(one).all(vein => not others.has(vein))

  expect trunks(one) != trunks(other)
}
