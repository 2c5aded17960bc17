import ./helpers

test "a period begins a whole number of lengths from the origin" (
  at: Moment,
  length: Duration,
  origin: Moment,
) {
  positive = max(length.abs(), 1us)
  lengths = (at.micros() - origin.micros()).floor_div(positive.micros())
  exact = origin.micros() + lengths * positive.micros()
  expect beginning_of(at, positive, origin).micros() == max(exact, helpers.first_moment.micros())
}

expect "{InvalidPeriod { length: -1s }}"
  == "a period's length has to be more than zero, and not -1s"

expect "{InvalidBeginnings.empty}" == "a list of periods needs at least one beginning"

expect "{InvalidBeginnings.not_later(2)}"
  == "the beginning at position 2 isn't later than the one before it"
