// The cloth's day. Times are milliseconds since the loop began, and hours are counted from there.

pub const hours = 24
pub const hour_ms = 2500
pub const length_ms = hours * hour_ms

// The loop opens at nine in the evening, so that the patches are first seen as ornament. Dawn is
// at six.
pub const dawn = 9
pub const oasis_hour = dawn - 1

expect length_ms == 60_000
