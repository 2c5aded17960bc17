// Tests give their times in minutes since the epoch.
pub fn minute(n: Int) -> Moment { Moment.epoch() + n * 1m }
