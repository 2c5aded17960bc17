// How long the finishers took.

pub type Percent = Int where 0 <= it <= 100

// There's one duration for each finisher, from the fastest to the slowest.
pub type FinishTimes { pub readonly sorted: List<Duration> } where sorted.size > 0
  claim every i, took in @sorted {
    every faster in 0..i { @sorted[faster] <= took }
  }

pub FinishTimes is Equal

// Whether `times` has each of `durations` as often as it occurs, and nothing else.
pub spec fn are_times_of(times: FinishTimes?, durations: [Duration]) -> Bool {
  if times is some(found) { is_permutation(found.sorted, durations) } else { durations.size == 0 }
}

// Returns none if nobody has finished, since there's then no average to give.
pub fn summarize(take durations: List<Duration>) -> FinishTimes? {
  claim are_times_of(result, old durations)

  if durations.is_empty() { return none }

  durations.sort_by_int(took => took.micros())
  FinishTimes { sorted: durations }
}

pub fn FinishTimes.fastest(self) -> Duration {
  claim @sorted.has(result) and every took in @sorted { result <= took }

  @sorted[0]
}

pub fn FinishTimes.slowest(self) -> Duration {
  claim @sorted.has(result) and every took in @sorted { took <= result }

  @sorted[@sorted.size - 1]
}

// Of an even number of finishers, this is the faster of the middle two.
pub fn FinishTimes.median(self) -> Duration {
  claim @is_percentile(result, 50)

  @percentile(50)
}

// The shortest finisher's time that at least `percent` of the finishers were within.
pub fn FinishTimes.percentile(self, percent: Percent) -> Duration {
  claim @is_percentile(result, percent)

  rank = (@sorted.size * percent).ceil_div(100)
  if rank == 0 { @fastest() } else { @sorted[rank - 1] }
}

// Whether `limit` is a finisher's time that covers `percent` of them, and no shorter one does.
pub spec fn FinishTimes.is_percentile(self, limit: Duration, percent: Int) -> Bool {
  faster = @sorted.count(took => took < limit)
  @sorted.has(limit)
    and @sorted.count(took => took <= limit) * 100 >= @sorted.size * percent
    and (faster == 0 or faster * 100 < @sorted.size * percent)
}

// The average, rounded down to a microsecond.
pub fn FinishTimes.mean(self) -> Duration {
  claim result.micros() == @sorted.sum(took => took.micros()) / @sorted.size

  // A sum of Durations is clamped at 36,000 years, which a million finishers of two weeks exceed.
  var total: i128 = 0
  for took in @sorted { total += took.micros() }

  Int(total / @sorted.size) * 1us
}
