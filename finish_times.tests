fn times_of(take durations: List<Duration>) -> FinishTimes {
  summarize(durations) else panic("the test gave no durations")
}

expect summarize([]) is none

test "the times are summarized in whatever order they came" {
  times = times_of([9m, 1m, 4m, 2m])
  expect times.sorted == [1m, 2m, 4m, 9m]
  expect (times.fastest(), times.median(), times.mean(), times.slowest()) == (1m, 2m, 4m, 9m)
  expect times.percentile(0) == 1m and times.percentile(51) == 4m and times.percentile(100) == 9m
}

test "a percentile is the shortest time that covers its share" (
  first: u8,
  rest: List<u8>,
  percent: Percent,
) {
  durations = (rest + [first]).map(n => Int(n) * 1s)
  enough = durations.filter(
    limit => durations.count(took => took <= limit) * 100 >= durations.size * percent
  )
  expect times_of(durations).percentile(percent) == enough.min()
}

test "the mean is rounded down" { expect times_of([1us, 2us, 2us]).mean() == 1us }

test "the mean is exact even if the total fits neither a Duration nor an Int" {
  longest = (1 << 60) * 1us
  expect times_of(List.filled(100, longest)).mean() == longest
}
