// A still is the moving cloth at one moment, with nothing added, dropped or moved.
import ../cloth { Cloth }
import ../day { Time }
import ../svg
import ../viewer { Print }

// From three until eight in the morning, when the patches travel and the calf turns.
type Eventful = Int where 3 * 60 <= it <= 8 * 60

test "a still is the moving cloth at that moment" (seed: u64, any_time: Time, busy: Eventful) {
  set_time_limit(120s)
  (designed, moving) = (Cloth(seed), Print(seed))

  // The last two are halfway through the calf's turns.
  for minutes in [any_time.since_midnight, busy, 5 * 60 + 6, 6 * 60 + 31] {
    still = svg.document(designed, viewer.layout_for(1), Time { since_midnight: minutes })
    Print.read(still).confirm_still_of(moving, F64((minutes - 21 * 60).floor_mod(24 * 60)) / 24)
  }
}
