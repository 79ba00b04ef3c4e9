test "a size is two whole numbers, with or without mm" {
  expect Dimensions.read("1x20000") == Dimensions { width: 1, height: 20_000 }
  expect Dimensions.read("1200x900mm")
    == Dimensions { width: 1200, height: 900, unit: :millimeters }
  for text in [
    "", "x", "mm", "1200", "1200x", "x800", "0x800", "1920x0", "20001x20000", "20000x20001",
    "+1200x800", "1200x-800", "1200.0x800", "1e3x800", "1_200x800", "1200X800", "1200x800x3",
    "1200 x 800", " 1200x800", "1200x800 mm", "1200mmx800mm", "1200x800mmmm", "1200x800MM",
    "1200x800px", "18446744073709552816x800", "１２x８",
  ] {
    expect Dimensions.read(text) is none
  }
}

test "a size reads back as it's written" (size: Dimensions) {
  expect Dimensions.read("{size}") == size
}

test "a piece may be exactly 16 repeats across or down, and no more" {
  for (width, height, repeats) in [(1080, 1920, 6), (2400, 100, 1), (3, 2, 16), (3, 32, 1)] {
    expect Layout.of(Dimensions { width, height }, repeats) is not none
  }

  for (width, height, repeats) in [(1080, 1921, 6), (2401, 100, 1), (1201, 800, 16), (1, 1, 11)] {
    expect Layout.of(Dimensions { width, height }, repeats) is none
  }
}
