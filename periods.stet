// Divides all of time into periods of one length.

pub type Length = Duration where it > 0s

// Periods were to have this `length`, which is zero or less.
pub data InvalidPeriod { length: Duration }

pub InvalidPeriod is Shown {
  fn text(self) -> Text {
    "a period's length has to be more than zero, and not {@length}"
  }
}

// When the period that holds `at` begins, or the first Moment if that's later.
pub fn beginning_of(at: Moment, length: Length, origin: Moment) -> Moment {
  // The period that holds `at` begins this many whole lengths after the origin.
  spec lengths = (at.micros() - origin.micros()).floor_div(length.micros())
  spec exact = origin.micros() + lengths * length.micros()

  claim result.micros() == max(exact, -(1 << 59))
  claim result <= at and at - result < length

  // The time between two Moments is exact, so only the result can be clamped.
  at - (at - origin).micros().floor_mod(length.micros()) * 1us
}
