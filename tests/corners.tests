// Tries the corners of each call, as a user sees them. Times are in hours.

import funnel { Funnel, InvalidBeginnings, InvalidPeriod, Report, Selection, Standing }
import ./shop { five_orders, hour, periods, reached, shop_after }

test "a funnel with no events has no parts, and still refuses bad periods" {
  orders = Funnel<Text>.new(["cart", "payment", "delivery"], 72h, cancels: ["refund"])
  now = hour(-1000)
  expect orders.by_period(now, 24h, hour(0)).is_empty()
  expect orders.by_beginnings(now, [hour(0)]).is_empty()
  expect orders.by_segment(now).is_empty()
  expect orders.list(now).is_empty()
  expect orders.by_period(now, 0h, hour(0)) fails InvalidPeriod { length: 0h }
  expect orders.by_beginnings(now, []) fails InvalidBeginnings.empty
}

test "a declaration is refused for its first fault, and a repeated cancel isn't one" {
  steps: List<Text> = ["cart", "payment"]
  expect Funnel<Text>.new([], -1h) fails :no_steps
  expect Funnel<Text>.new(steps, -1h, ["payment"]) fails :negative_allowance
  expect Funnel<Text>.new(steps, 1h, ["payment", "cart"]) fails :step_cancels("cart")
  expect Funnel<Text>.new(steps, 1h, ["refund", "refund"]).latest is none
}

test "with no allowance, only steps at the very time of the start count" {
  var orders = Funnel<Text>.new(["cart", "payment", "delivery"], 0h, cancels: ["refund"])
  for event in ["cart", "payment", "delivery"] { orders.record("A", event, hour(0)) }
  orders.record("B", "cart", hour(0))
  expect orders.standing("A", hour(0)) == Standing { reached: 3, state: :finished(0h) }
  expect orders.standing("B", hour(0)) == Standing { reached: 1, state: :pending(hour(0)) }

  later = hour(0) + 1us
  orders.record("B", "payment", later)
  expect orders.standing("B", later) == Standing { reached: 1, state: :expired }
  expect reached(orders.report(later)) == [2, 1, 1]
}

test "a misspelled step is ignored, but a step that's out of turn still moves the funnel on" {
  var orders = shop_after("A cart 0")
  orders.record("A", "Payment", hour(1))
  orders.record("A", "payment ", hour(2))
  expect orders.latest == hour(0)

  orders.record("A", "delivery", hour(3))
  expect orders.latest == hour(3)
  expect orders.standing("A", hour(3)) == Standing { reached: 1, state: :pending(hour(72)) }
}

test "a funnel and its copy are fed apart" {
  var original = shop_after("A cart 0 app")
  var other = copy original
  other.record("A", "payment", hour(5))
  other.record("B", "cart", hour(6), segment: "web")
  original.record("A", "refund", hour(1))

  expect reached(original.report(hour(10))) == [1, 0, 0]
  expect original.standing("A", hour(10)) == Standing { reached: 1, state: :canceled }
  expect original.by_segment(hour(10)).map(part => part.segment) == ["app"]

  expect reached(other.report(hour(10))) == [2, 1, 0]
  expect other.list(hour(10), state: :pending).map(order => order.key) == ["A", "B"]
  expect other.by_segment(hour(10)).map(part => part.segment) == ["app", "web"]
}

// The fastest, median, mean and slowest times.
fn summary(report: Report) -> List<Duration> {
  times = report.finish_times else return []
  [times.fastest(), times.median(), times.mean(), times.slowest()]
}

test "each part has its own finishers' times" {
  orders = shop_after(
    "A cart 0 app, B cart 0 app, C cart 0 app, D cart 0 web, "
      + "A payment 1, B payment 1, C payment 1, D payment 1, "
      + "A delivery 2, D delivery 3, B delivery 4, C delivery 9"
  )
  expect orders.by_segment(hour(10)).map(part => (part.segment, summary(part.report)))
    == [("app", [2h, 4h, 5h, 9h]), ("web", [3h, 3h, 3h, 3h])]
  expect summary(orders.report(hour(10))) == [2h, 3h, 4.5h, 9h]
}

test "a selection ends the last listed period" {
  (end, last_carts) = each((hour(80), 2), (hour(80) + 1us, 3))
  parts = five_orders().by_beginnings(hour(90), [hour(0), hour(24)], Selection(before: end))
  expect periods(parts) == [(hour(0), [2, 2, 1]), (hour(24), [last_carts, 1, 0])]
}

test "a first step that's also the last doesn't change a key's entry" {
  var visits = Funnel<Text>.new(["view", "cart", "view"], 10h, cancels: ["refund"])
  visits.record("A", "view", hour(0), segment: "web")
  visits.record("B", "view", hour(0), segment: "app")
  visits.record("A", "cart", hour(1))
  visits.record("A", "view", hour(2), segment: "app")
  visits.record("B", "view", hour(5), segment: "web")
  visits.record("B", "cart", hour(6))
  visits.record("B", "view", hour(12))

  expect visits.list(hour(12)).map(key => (key.key, key.entered, key.segment, key.standing.state))
    == [("A", hour(0), "web", :finished(2h)), ("B", hour(0), "app", :finished(7h))]
}
