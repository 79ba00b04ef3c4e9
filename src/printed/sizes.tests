// A piece of any size is a part of the one endless cloth, and is covered to its edges.
import ../geometry { Bounds, mix, point }
import ../layout { Dimensions }
import ../scene { Scene, box_of, spread_over, touch }
import ../viewer { Print }
import ../yardage { Repeats }
import ./finders { Instant }

// Checks that whatever reaches the piece from another repeat is printed on it.
fn confirm_covered(print: Print, ms: Int) {
  piece = Bounds { low: point(0, 0) - print.origin, high: print.size - print.origin }
  for stamp in print.stamps {
    expect not stamp.offsets.is_empty()

    // Impressions overlap in the same order on both sides of an edge.
    expect stamp.offsets == stamp.offsets.sorted_by(at => (at.y, at.x))
    printed = Set.of(stamp.offsets.map(at => (at.x.bits(), at.y.bits())))
    box = box_of(stamp.shapes(ms))
    for first in stamp.offsets.first_items(3) {
      for row in -2..19 {
        for column in -4..21 {
          at = first + point(F64(1800 * column), F64(1200 * row))
          if touch(Bounds { low: box.low + at, high: box.high + at }, piece) {
            expect printed.has((at.x.bits(), at.y.bits()))
          }
        }
      }
    }
  }
}

test "whatever reaches the piece from another repeat is printed on it" (
  seed: u64,
  repeats: Repeats,
  ms: Instant,
) {
  set_time_limit(120s)
  print = Print(seed, repeats)
  expect print.size == point(1800, 1200) * F64(repeats) and print.origin == point(0, 0)
  confirm_covered(print, ms)
}

// A piece's shape, as a share of the way from the tallest that's allowed to the widest.
type Stretch = Int where -100 <= it <= 100

// The long side is this many times 3 wide, or times 2 high.
type Thirds = Int where 1 <= it <= 6666

// Most pairs of sides would be refused, so this builds one that isn't.
fn stretched(thirds: Thirds, stretch: Stretch, repeats: Repeats) -> Dimensions {
  long = 100 * repeats + stretch.abs() * (16 - repeats)
  short = (thirds * 100 * repeats).ceil_div(long)
  (across, down) = if stretch > 0 { (thirds, short) } else { (short, thirds) }
  Dimensions { width: 3 * across, height: 2 * down }
}

test "a piece of any size has its block in the middle, and is printed out to its edges" (
  seed: u64,
  repeats: Repeats,
  thirds: Thirds,
  stretch: Stretch,
  ms: Instant,
) {
  set_time_limit(120s)
  size = stretched(thirds, stretch, repeats)
  piece = Print(seed, repeats, size)
  expect (piece.size.x / piece.size.y * F64(size.height) / F64(size.width) - 1).abs() < 1e-12
  expect (piece.size - piece.origin * 2 - point(1800, 1200) * F64(repeats)).length() < 1e-9
  expect min(piece.origin.x, piece.origin.y) == 0
  confirm_covered(piece, ms)
}

// A scene takes time for each repeat in it. These pieces can still be 16 repeats long.
type FewRepeats = Int where 1 <= it <= 2

test "a piece shows the seed's one endless cloth" (
  seed: u64,
  repeats: FewRepeats,
  thirds: Thirds,
  stretch: Stretch,
  ms: Instant,
) {
  set_time_limit(120s)
  (piece, tile) = (Print(seed, repeats, stretched(thirds, stretch, repeats)), Print(seed))
  expect piece.ground == tile.ground and piece.is_mirrored == tile.is_mirrored

  // A scene of one repeat wraps around, and so stands for the endless cloth.
  (shown, endless) = (Scene(piece, ms), Scene(tile, ms))
  inside = Bounds { low: point(0.013, 0.017), high: piece.size - point(0.013, 0.017) }
  corners = inside.corners()
  edges = List.filled_by(400, i => mix(corners[i % 4], corners[(i + 1) % 4], F64(i / 4) / 101))
  for at in edges + spread_over(inside) {
    expect shown.color(at) == endless.color(at - piece.origin)
  }
}
