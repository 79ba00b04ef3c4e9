// Designs a whole cloth from a seed.
import random
import ./palette { Palette }
import ./yardage { Stamp }

// Everything is designed for a wind that blows to the right. On a mirrored cloth it blows left.
// The stamps are printed in order, each over the ones before.
pub data Cloth { seed: u64, palette: Palette, is_mirrored: Bool, stamps: List<Stamp> }

pub fn Cloth.new(seed: u64) -> Cloth {
  var rng = random.new(seed)
  palette = Palette.all[rng.below(Palette.all.size)]
  is_mirrored = rng.chance(0.5)
  Cloth { seed, palette, is_mirrored, stamps: [] }
}
