// Breaks a shop's orders down by periods whose beginnings are listed.

import funnel { Funnel, InvalidBeginnings, OutOfOrder, PeriodReport, Selection, StepCount }
import time
import ../helpers { first_moment, last_moment }
import ./shop { five_orders, hour, periods, reached }

fn hours(numbers: [Int]) -> List<Moment> { numbers.map(hour) }

test "each period runs up to the next beginning, and the last has no end" {
  parts = five_orders().by_beginnings(hour(90), hours([0, 5, 30]))
  expect periods(parts) == [(hour(0), [1, 1, 1]), (hour(5), [3, 2, 0]), (hour(30), [1, 0, 0])]
  expect parts[0].report.finish_times?.sorted == [30h]
  expect parts[1].report.steps == [
    StepCount { name: "cart", reached: 3, pending: 1 },
    StepCount { name: "payment", reached: 2, pending: 1, canceled: 1 },
    StepCount { name: "delivery" },
  ]
  expect parts[2].report.steps[0] == StepCount { name: "cart", reached: 1, pending: 1 }
}

test "a period in which nobody entered has no part" {
  expect periods(five_orders().by_beginnings(hour(90), hours([-10, 0, 24, 25, 70, 200])))
    == [(hour(0), [2, 2, 1]), (hour(24), [2, 1, 0]), (hour(70), [1, 0, 0])]
}

test "one early beginning gives the report on all keys" {
  orders = five_orders()
  parts = orders.by_beginnings(hour(90), [hour(-1000)])
  expect parts == [PeriodReport { beginning: hour(-1000), report: orders.report(hour(90)) }]
  expect reached(parts[0].report) == [5, 3, 1]
}

test "evenly spaced beginnings give the breakdown by that length" {
  orders = five_orders()
  expect orders.by_beginnings(hour(90), hours([0, 24, 48, 72]))
    == orders.by_period(hour(90), 24h, hour(0))
}

test "only the selected keys are broken down" {
  beginnings = hours([0, 23, 48])
  web = Selection(from: hour(3), segment: "web")
  expect periods(five_orders().by_beginnings(hour(90), beginnings, web))
    == [(hour(0), [1, 1, 0]), (hour(48), [1, 0, 0])]
  expect five_orders().by_beginnings(hour(90), beginnings, Selection(segment: "App")).is_empty()
}

test "a bad list is refused, a bad time is refused first, and neither changes anything" {
  var orders = five_orders()
  selection = each(Selection(), Selection(segment: "nobody's"))
  expect orders.by_beginnings(hour(90), [], selection) fails InvalidBeginnings.empty
  for numbers in [[0, 24, 24], [0, 48, 24]] {
    expect orders.by_beginnings(
      hour(90),
      hours(numbers),
      selection,
    ) fails InvalidBeginnings.not_later(2)
  }

  expect orders.by_beginnings(hour(79), hours([0, 24]), selection) fails OutOfOrder {
    at: hour(79),
    latest: hour(80),
  }

  expect orders.by_beginnings(hour(79), [], selection) fails OutOfOrder {
    at: hour(79),
    latest: hour(80),
  }

  orders.record("E", "payment", hour(81))
  expect orders.standing("E", hour(81))?.reached == 2
}

fn outcome(now: Int, beginnings: [Int]) -> Text {
  orders = five_orders()
  _ = orders.by_beginnings(hour(now), hours(beginnings)) catch e {
    return match e {
      OutOfOrder(_) => "too early"
      InvalidBeginnings(:empty) => "none"
      InvalidBeginnings(:not_later(position)) => "bad at {position}"
    }
  }

  "answered"
}

test "a caller can tell the refusals apart" {
  expect outcome(80, [0]) == "answered"
  expect outcome(79, [24, 0]) == "too early"
  expect outcome(90, []) == "none"
  expect outcome(90, [24, 0, 0]) == "bad at 1"
}

fn in_2027(day: Str, clock: Str) -> Moment {
  time.parse("2027-{day}T{clock}:00Z") else panic("it's a date and a time")
}

test "a key belongs to the calendar month in which it entered" {
  var orders = Funnel<Text>.new(["cart", "payment", "delivery"], 72h, cancels: ["refund"])
  orders.record("J", "cart", in_2027("01-31", "23:59"))
  orders.record("K", "cart", in_2027("02-01", "00:00"))
  orders.record("J", "payment", in_2027("02-01", "00:10"))
  orders.record("L", "cart", in_2027("02-28", "23:00"))
  orders.record("J", "cart", in_2027("03-01", "09:00"))
  orders.record("M", "cart", in_2027("03-01", "10:00"))

  months = ["01-01", "02-01", "03-01", "04-01"].map(day => in_2027(day, "00:00"))
  parts = orders.by_beginnings(in_2027("03-01", "12:00"), months)
  expect periods(parts) == [(months[0], [1, 1, 0]), (months[1], [2, 0, 0]), (months[2], [1, 0, 0])]
  expect parts[0].report.steps[1] == StepCount { name: "payment", reached: 1, pending: 1 }
  expect parts[1].report.steps[0] == StepCount { name: "cart", reached: 2, pending: 1, expired: 1 }
  expect parts[2].report.steps[0] == StepCount { name: "cart", reached: 1, pending: 1 }
}

test "keys that entered before the first beginning have a part of their own, unless unselected" {
  orders = five_orders()
  expect periods(orders.by_beginnings(hour(90), hours([24, 48])))
    == [(first_moment, [2, 2, 1]), (hour(24), [2, 1, 0]), (hour(48), [1, 0, 0])]
  expect periods(orders.by_beginnings(hour(90), hours([24, 48]), Selection(from: hour(24))))
    == [(hour(24), [2, 1, 0]), (hour(48), [1, 0, 0])]
  expect orders.by_beginnings(hour(90), [hour(200)])
    == [PeriodReport { beginning: first_moment, report: orders.report(hour(90)) }]
}

test "a list that begins after every entry has only the extra part, and none if selected from" {
  expect_extra_part<Int>(1, 2)
  expect_extra_part<Text>("1", "2")
}

fn expect_extra_part<K: Key + Copy + Owned>(one: K, two: K) {
  var orders = Funnel<K>.new(["cart", "payment"], 1h)
  orders.record(one, "cart", hour(0), segment: "web")
  orders.record(two, "cart", hour(0), segment: "app")
  orders.record(two, "payment", hour(0))

  expect periods(orders.by_beginnings(hour(0), [hour(1)])) == [(first_moment, [2, 1])]
  expect orders.by_beginnings(hour(0), [hour(1)], Selection(from: hour(1))).is_empty()
}

test "listed periods are exact at the first and last Moments" {
  var ages = Funnel<Int>.new(["dawn"], 0s)
  for key, at in [first_moment, first_moment + 1us, last_moment] { ages.record(key, "dawn", at) }

  expect periods(ages.by_beginnings(last_moment, [first_moment, last_moment]))
    == [(first_moment, [2]), (last_moment, [1])]
  expect periods(ages.by_beginnings(last_moment, [first_moment + 1us]))
    == [(first_moment, [1]), (first_moment + 1us, [2])]
}
