// Pins what seeds print, by checksum.
//
// People keep a seed in place of its cloth, so these sums must not follow the code. Even drawing
// two random numbers in another order gives every seed a new cloth. Change a sum only if the markup
// has changed and the picture hasn't, or if the owner has asked for other cloths.
import crc
import server/scenarios { run_command }
import ./cloth { Cloth }
import ./main { saved, with_tool }
import ./svg
import ./viewer { Print }

test "a command prints what it always has" with scenarios {
  with_tool(() => {
    for (arguments, sum) in [
      ("", 0xba22b2d4),
      ("--seed 7", 0xc5d1e9dc),
      ("--seed 8 --repeats 2", 0x38a76988),
      ("--seed 18446744073709551615 --repeats 16", 0x40fb72b4),
    ] {
      expect crc.crc32(0, run_command(arguments).stdout) == sum
    }
  })
}

test "a still is saved as it always has been" with scenarios {
  with_tool(() => {
    for (arguments, sum) in [
      ("--seed 7 --at 5:05", 0xd995b18f),
      ("--seed 7 --at 05:30", 0x0dc94836),
      ("--seed 7 --at oasis", 0x0dc94836),
      ("--seed 0 --size 1x1 --at 0:00", 0x622e09fa),
      ("--size 2400x100mm --at 23:59", 0x3ca95d81),
    ] {
      expect crc.crc32(0, saved(arguments)) == sum
    }
  })
}

test "the first hundred seeds give the cloths that they always have" {
  set_time_limit(120s)
  var sum: u32 = 0
  for seed in 0..100 {
    sum = crc.crc32(sum, svg.document(Cloth(u64(seed)), viewer.layout_for(1)))
  }

  expect sum == 0xffb5077e
}

// This sum is of the picture and not the markup, so it holds even when the others may change. It
// takes each shape's points as a set, on either side of each turn and while the calf looks back.
test "outside the calf's turns, every shape is where it always has been" {
  set_time_limit(120s)
  var sum: u32 = 0
  for seed in [1, 7, 8] {
    for stamp in Print(u64(seed)).stamps {
      for ms in [0, 19_999, 20_625, 21_250, 23_375, 24_417, 44_375] {
        for shape in stamp.shapes(ms) {
          var points = shape.points.map(at => "{at.x.to_fixed(3)} {at.y.to_fixed(3)}").sorted()
          points.dedup()
          sum = crc.crc32(sum, "{shape.ink.color} {shape.ink.width else 0} {points}")
        }
      }
    }
  }

  expect sum == 0x7dc56b11
}
