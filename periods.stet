// Divides all of time into periods of one length, or at a list of beginnings.

const first_moment = Moment.checked_from_micros(-(1 << 59)) else panic("it's the first Moment")

// The claims below share this constant with the code, so it has a claim of its own.
claim every at: Moment { first_moment <= at }

pub type Length = Duration where it > 0s

// Periods were to have this `length`, which is zero or less.
pub data InvalidPeriod { length: Duration }

pub InvalidPeriod is Shown {
  fn text(self) -> Text {
    "a period's length has to be more than zero, and not {@length}"
  }
}

// `not_later` holds the position, from 0, of the first time that isn't later than the one before
// it.
pub type InvalidBeginnings = empty | not_later(Int)

pub InvalidBeginnings is Shown {
  fn text(self) -> Text {
    match self {
      :empty => "a list of periods needs at least one beginning"
      :not_later(position) =>
        "the beginning at position {position} isn't later than the one before it"
    }
  }
}

// When the period that holds `at` begins, or the first Moment if that's later.
pub fn beginning_of(at: Moment, length: Length, origin: Moment) -> Moment {
  // The period that holds `at` begins this many whole lengths after the origin.
  spec lengths = (at.micros() - origin.micros()).floor_div(length.micros())
  spec exact = origin.micros() + lengths * length.micros()

  claim result.micros() == max(exact, first_moment.micros())
  claim result <= at and at - result < length

  // The time between two Moments is exact, so only the result can be clamped.
  at - (at - origin).micros().floor_mod(length.micros()) * 1us
}

// Whether there's at least one, and each is later than the one before it.
pub spec fn are_beginnings(times: [Moment]) -> Bool {
  times.size > 0 and every position in 1..times.size { times[position - 1] < times[position] }
}

// Whether a period begins at `time`, counting the one that's before all of `beginnings`.
pub spec fn is_beginning(time: Moment, beginnings: [Moment]) -> Bool {
  beginnings.has(time) or time == first_moment
}

// Whether `at` is in the period that runs from `beginning` up to the next of `beginnings`, if any.
// Without `inline`, a user's proof takes a long search to match it with their own wording.
pub inline spec fn is_in_period(at: Moment, beginning: Moment, beginnings: [Moment]) -> Bool {
  beginning <= at and every other in beginnings { other <= beginning or at < other }
}

pub fn check_beginnings(beginnings: [Moment]) fails InvalidBeginnings {
  claim succeeds == are_beginnings(beginnings)

  if beginnings.is_empty() { fail InvalidBeginnings.empty }

  for position in 1..beginnings.size {
    if beginnings[position] <= beginnings[position - 1] {
      fail InvalidBeginnings.not_later(position)
    }
  }
}

// When the listed period that holds `at` begins. All the time before the first of them is one more
// period, which begins at the first Moment, so that a breakdown leaves no key out.
pub fn beginning_among(at: Moment, beginnings: [Moment]) -> Moment {
  claim is_beginning(result, beginnings)
  claim if are_beginnings(beginnings) { is_in_period(at, result, beginnings) }

  begun = beginnings.partition_point(beginning => beginning <= at)
  if begun == 0 { first_moment } else { beginnings[begun - 1] }
}
