// Designs a whole cloth from a seed.
import random
import ./border
import ./caravan
import ./chance
import ./colorways { Colorway }
import ./crackle
import ./cuts { Hand }
import ./dunes { Row }
import ./oasis
import ./ornament { Ornament }
import ./patches
import ./road { Road }
import ./yardage { Stamp }

// Everything is designed for a wind that blows to the right. On a mirrored cloth it blows left.
// The stamps are printed in order, each over the ones before.
pub data Cloth { seed: u64, colorway: Colorway, is_mirrored: Bool, stamps: List<Stamp> }

// The order of the random draws is fixed for good, here and in all that takes `rng`. A seed has to
// give the same cloth in every version, and adding, dropping or moving a draw changes every one
// after it. So does reordering a list that's picked from. Draw anything new after the veins.
pub fn Cloth.new(seed: u64) -> Cloth {
  var rng = random.new(seed)
  colorway = chance.pick(edit rng, Colorway.all)
  is_mirrored = rng.chance(0.5)
  great = Row(edit rng, :great)
  road = Road(edit rng)
  middle = Row(edit rng, :middle)
  near = Row(edit rng, :near)
  camels = caravan.muster(edit rng, road)
  hand = Hand(edit rng)
  slots = oasis.lay_out(edit rng, road)
  design = Ornament(edit rng, great.drift, road)
  loose = patches.scatter(slots, design)

  var stamps = great.stamps() + road.stamps() + middle.stamps() + near.stamps() + border.stamps()
  stamps.push(design.medallions())
  stamps += ornament.Motif.all.map(motif => patches.outlines(loose, motif, design, hand))
  stamps += caravan.stamps(camels, road)

  // The patches come after the dunes and the camels, so that nothing hides them.
  stamps += loose.map(patch => patch.stamp(hand))
  stamps.push(crackle.veins(edit rng))
  Cloth { seed, colorway, is_mirrored, stamps }
}
