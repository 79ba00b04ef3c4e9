import random
import ./road { Road }

fn patches_for(seed: u64) -> (List<Slot>, List<Patch>) {
  var rng = random.new(seed)
  sand = Road(edit rng)
  slots = oasis.lay_out(edit rng, sand)
  dunes = Drift(edit rng, 3)
  (slots, scatter(slots, Ornament(edit rng, dunes, sand)))
}

test "the ornament has exactly the oasis's kinds of patch" (seed: u64) {
  (slots, loose) = patches_for(seed)
  expect loose.size == slots.size
  for kind, alike in slots.group_by(slot => slot.kind) {
    expect loose.count(patch => patch.kind == kind) == alike.size
  }
}

test "a patch is a little off where its outline was an hour ago" (seed: u64) {
  for patch in patches_for(seed).1 {
    for frame in patch.route().frames {
      if 15_000 < frame.ms < 27_500 { continue }  // It's away at the oasis.
      outline = patch.home.at + patch.drift.sand_at(frame.ms / 2500 - 1)
      expect 3 < (frame.value - outline).length() < 8
    }
  }
}

// Returns the one value that a track keeps from five until six in the morning.
fn before_dawn<T: Copy + Equal>(track: Track<T>) -> T? {
  at = try track.frames.find_last_where(frame => frame.ms <= 20_000)
  (from, to) = (track.frames[at], track.frames[at + 1])
  if to.ms >= 22_500 and from.value == to.value { from.value } else { none }
}

test "for the whole hour before dawn, the patches are the oasis and nothing else" (seed: u64) {
  (slots, loose) = patches_for(seed)
  var missing = copy slots
  for patch in loose {
    at = before_dawn(patch.route()) else panic("it's still sliding")
    angle = before_dawn(patch.bearing()) else panic("it's still turning")
    found = missing.find_where(
      slot => slot.kind == patch.kind
        and slot.pose.at == at
        and (slot.pose.angle - angle).to_radians().cos() > 0.999999
    )
    _ = missing.swap_remove(found else panic("it's no part of the oasis"))
  }

  expect missing.is_empty()
}
