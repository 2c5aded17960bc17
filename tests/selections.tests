// Asks about some of a shop's orders, picked by their entries.

import funnel { Funnel, InvalidPeriod, InvalidSelection, OutOfOrder, Report, Selection, StepCount }
import ./shop { five_orders, hour, reached }

test "a selected key's events all count, even those after the selection's end" {
  report = five_orders().report(hour(90), Selection(from: hour(0), before: hour(24)))
  expect report.steps == [
    StepCount { name: "cart", reached: 2 },
    StepCount { name: "payment", reached: 2, canceled: 1 },
    StepCount { name: "delivery", reached: 1 },
  ]
  expect report.finish_times?.sorted == [30h]
}

test "a selection can limit both the time and the segment" {
  expect five_orders().report(hour(90), Selection(from: hour(24), segment: "app")).steps == [
    StepCount { name: "cart", reached: 1 },
    StepCount { name: "payment", reached: 1, pending: 1 },
    StepCount { name: "delivery" },
  ]
}

test "a selection of nobody has every step, with counts of 0" {
  nobody = each(
    Selection(from: hour(24), before: hour(24)),
    Selection(segment: "App"),
    Selection(segment: "app "),
  )
  expect five_orders().report(hour(90), nobody) == Report {
    steps: [
      StepCount { name: "cart" },
      StepCount { name: "payment" },
      StepCount { name: "delivery" },
    ],
    finish_times: none,
  }

  expect five_orders().list(hour(90), nobody).is_empty()
}

test "a selection with no limits is the whole funnel" {
  report = five_orders().report(hour(90), Selection())
  expect report == five_orders().report(hour(90))
  expect reached(report) == [5, 3, 1]
}

test "the empty segment picks the keys that were given none" {
  expect five_orders().list(hour(90), Selection(segment: "")).map(order => order.key) == ["D"]
}

test "a refused question changes nothing" {
  var orders = five_orders()
  selection = each(Selection(), Selection(segment: "nobody's"))
  expect orders.report(hour(79), selection) fails OutOfOrder { at: hour(79), latest: hour(80) }
  expect orders.by_period(hour(79), 24h, hour(0), selection) fails OutOfOrder { .. }
  expect orders.by_segment(hour(79), selection) fails OutOfOrder { at: hour(79), latest: hour(80) }
  expect orders.list(hour(79), selection) fails OutOfOrder { at: hour(79), latest: hour(80) }
  expect Selection(from: hour(24), before: hour(23)) fails InvalidSelection {
    from: hour(24),
    before: hour(23),
  }

  expect orders.by_period(hour(90), 0h, hour(0), selection) fails InvalidPeriod { length: 0h }
  expect orders.by_period(hour(90), -1h, hour(0), selection) fails InvalidPeriod { length: -1h }

  orders.record("E", "payment", hour(81))
  expect orders.standing("E", hour(81))?.reached == 2
}

test "a refused selection gives both times" {
  expect "{InvalidSelection { from: hour(24), before: hour(23) }}"
    == "a selection that begins at 1970-01-02T00:00:00.000Z can't end at 1970-01-01T23:00:00.000Z"
}

fn outcome(orders: Funnel<Text>, now: Int, length: Duration, before: Int) -> Text {
  _ = orders.by_period(hour(now), length, hour(0), Selection(hour(24), hour(before))) catch e {
    return match e {
      OutOfOrder(_) => "too early"
      InvalidSelection(_) => "backward"
      InvalidPeriod(_) => "no length"
    }
  }

  "answered"
}

test "a caller can tell the refusals apart" {
  orders = five_orders()
  expect outcome(orders, 90, 1h, 24) == "answered"
  expect outcome(orders, 79, each(1h, 0h), 24) == "too early"
  expect outcome(orders, 90, 1h, 23) == "backward"
  expect outcome(orders, 90, 0h, 24) == "no length"
}
