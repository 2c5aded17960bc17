// Asks about some of a shop's orders, picked by their entries.

import funnel { InvalidSelection, OutOfOrder, Report, Selection, StepCount }
import ./shop { five_orders, hour, reached }

test "a selected key's events all count, even those after the selection's end" {
  report = five_orders().report(hour(90), Selection(from: hour(0), before: hour(24)))
  expect report.steps == [
    StepCount { name: "cart", reached: 2 },
    StepCount { name: "payment", reached: 2, canceled: 1 },
    StepCount { name: "delivery", reached: 1 },
  ]
  expect report.finish_times?.sorted == [30h]
}

test "a selection can limit both the time and the segment" {
  expect five_orders().report(hour(90), Selection(from: hour(24), segment: "app")).steps == [
    StepCount { name: "cart", reached: 1 },
    StepCount { name: "payment", reached: 1, pending: 1 },
    StepCount { name: "delivery" },
  ]
}

test "a selection of nobody has every step, with counts of 0" {
  nobody = each(
    Selection(from: hour(24), before: hour(24)),
    Selection(segment: "App"),
    Selection(segment: "app "),
  )
  expect five_orders().report(hour(90), nobody) == Report {
    steps: [
      StepCount { name: "cart" },
      StepCount { name: "payment" },
      StepCount { name: "delivery" },
    ],
    finish_times: none,
  }

  expect five_orders().list(hour(90), nobody).is_empty()
}

test "a selection with no limits is the whole funnel" {
  report = five_orders().report(hour(90), Selection())
  expect report == five_orders().report(hour(90))
  expect reached(report) == [5, 3, 1]
}

test "the empty segment picks the keys that were given none" {
  expect five_orders().list(hour(90), Selection(segment: "")).map(order => order.key) == ["D"]
}

test "a refused question changes nothing" {
  var orders = five_orders()
  selection = each(Selection(), Selection(segment: "nobody's"))
  expect orders.report(hour(79), selection) fails OutOfOrder { at: hour(79), latest: hour(80) }
  expect orders.by_segment(hour(79), selection) fails OutOfOrder { at: hour(79), latest: hour(80) }
  expect orders.list(hour(79), selection) fails OutOfOrder { at: hour(79), latest: hour(80) }
  expect Selection(from: hour(24), before: hour(23)) fails InvalidSelection {
    from: hour(24),
    before: hour(23),
  }

  orders.record("E", "payment", hour(81))
  expect orders.standing("E", hour(81))?.reached == 2
}

test "a refused selection gives both times" {
  expect "{InvalidSelection { from: hour(24), before: hour(23) }}"
    == "a selection that begins at 1970-01-02T00:00:00.000Z can't end at 1970-01-01T23:00:00.000Z"
}
