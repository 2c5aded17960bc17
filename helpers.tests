// Tests give their times in minutes since the epoch.
pub fn minute(n: Int) -> Moment { Moment.epoch() + n * 1m }

// These are written out again, so that no test takes them from the code that it checks.
pub const first_moment = Moment.checked_from_micros(-(1 << 59)) else panic("it's the first Moment")
pub const last_moment = Moment.checked_from_micros(1 << 59) else panic("it's the last Moment")
