test "the road is as high at one span's end as at the next one's start" (seed: u64) {
  var rng = random.new(seed)
  crest = Road(edit rng).contour(0)
  expect (crest[crest.size - 1] - crest[0] - point(600, 0)).length() < 1e-6
}
