fn veins_for(seed: i128) -> Stamp {
  var rng = random.new(seed)
  veins(edit rng)
}

test "each seed has its own veins" (seed: u64) {
  expect veins_for(seed) == veins_for(seed)
  expect veins_for(seed) != veins_for(i128(seed) + 1)
}

test "cracks meet across the edges" { expect cell(point(-0.5, 1203)) == cell(point(1799.5, 3)) }
