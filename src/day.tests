test "every time is read with one digit for its hour, or two" (time: Time) {
  expect Time.read("{time}") == time and Time.read("{time}".pad_start(5, '0')) == time
}

test "the loop opens at nine, and the oasis is 21.25 seconds in" {
  for (text, seconds) in [("21:00", 0.0), ("0:00", 7.5), ("oasis", 21.25), ("14:45", 44.375)] {
    expect Time.read(text).map(time => F64(time.into_loop()) / 24) == seconds
  }
}

test "nothing else is a time" {
  for text in [
    "", ":", "5", "530", "5:", ":30", "5:3", "5:030", "005:30", "24:00", "5:60", "+5:30", "-0:30",
    "5:+3", " 5:30", "5:30 ", "5.30", "5:30:00", "5:30am", "Oasis", "dawn",
  ] {
    expect Time.read(text) is none
  }
}
