// The cloth's day. Times are milliseconds since the loop began, and hours are counted from there.
// Claims and tests write such times out as numbers, so that they don't follow a slip made here.

pub const hours = 24
pub const hour_ms = 2500
pub const length_ms = hours * hour_ms

// The loop opens at nine in the evening, so that the patches are first seen as ornament. Dawn is
// at six.
pub const dawn = 9
pub const oasis_hour = dawn - 1

pub const minutes = hours * 60
pub type Minute = Int where 0 <= it < minutes

// A time on the cloth's clock.
pub data Time { since_midnight: Minute }

pub Time is Shown {
  fn text(self) -> Text {
    "{@since_midnight / 60}:{(@since_midnight % 60).zero_pad(2)}"
  }
}

pub Time is FromText {
  misfit = "must be H:MM or HH:MM, from 0:00 to 23:59, or oasis"

  fn read(text: Str) -> Time? {
    if text == "oasis" { return Time { since_midnight: 5 * 60 + 30 } }
    (before, some(after)) = text.cut(':') else return none
    if before.size > 2 or after.size != 2 { return none }
    (hour, minute) = (try before.parse_digits(10), try after.parse_digits(10))
    if hour < 24 and minute < 60 { Time { since_midnight: hour * 60 + minute } } else { none }
  }
}

// Returns how many of the clock's minutes have passed since the loop began.
pub fn Time.into_loop(self) -> Minute {
  claim (21 * 60 + result) % (24 * 60) == @since_midnight

  (@since_midnight + (dawn - 6) * 60) % minutes
}

expect length_ms == 60_000
