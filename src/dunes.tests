test "each dune begins where the one before ends, even across spans" (seed: u64, rank: Rank) {
  var rng = random.new(seed)
  dunes = Row(edit rng, rank).dunes
  for i, dune in dunes {
    next = dunes.get(i + 1)?.back.from else (dunes[0].back.from + point(600, 0))
    expect (dune.ridge.to - next).length() < 1e-6
  }
}
