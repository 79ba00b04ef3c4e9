fn oasis_for(seed: u64) -> List<Slot> {
  var rng = random.new(seed)
  sand = Road(edit rng)
  lay_out(edit rng, sand)
}

test "every oasis has palms, a well and a lit doorway in a wall" (seed: u64) {
  slots = oasis_for(seed)
  for cut in [Cut.left_frond, Cut.right_frond, Cut.cup, Cut.stone, Cut.rod] {
    expect slots.count(each => each.kind.cut == cut) >= 12
  }

  lights = slots.filter(each => each.kind.dye == :lamp and each.kind.cut != :ray)
  expect lights.size == 6
  for light in lights {
    expect slots.any(
      each => each.kind.cut == :brick and (each.pose.at - light.pose.at).length() < 32
    )
  }
}

test "every kind of patch comes in threes" (seed: u64) {
  slots = oasis_for(seed)
  for one in slots { expect slots.count(other => other.kind == one.kind) % 3 == 0 }
}

test "each seed has its own place" {
  places = List.filled_by(50, seed => oasis_for(u64(seed)))
  for place in places { expect places.count(other => other == place) == 1 }
}
