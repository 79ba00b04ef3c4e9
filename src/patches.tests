import random
import ./road { Road }

fn print_for(seed: u64) -> (List<Piece>, List<Patch>) {
  var rng = random.new(seed)
  sand = Road(edit rng)
  pieces = oasis.lay_out(edit rng, sand)
  dunes = Drift(edit rng, 3)
  (pieces, scatter(pieces, Ornament(edit rng, dunes, sand)))
}

test "the ornament has exactly the oasis's kinds of piece" (seed: u64) {
  (pieces, loose) = print_for(seed)
  expect loose.size == pieces.size
  for kind, alike in pieces.group_by(piece => piece.kind) {
    expect loose.count(patch => patch.kind == kind) == alike.size
  }
}

test "a patch is a little off where its outline was an hour ago" (seed: u64) {
  for patch in print_for(seed).1 {
    for frame in patch.route().frames {
      outline = patch.home.at + patch.drift.sand_at(frame.ms / 2500 - 1)
      expect 3 < (frame.value - outline).length() < 8
    }
  }
}
