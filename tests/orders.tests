// Follows a shop's orders through the package, as a user sees it. Times are in hours.

import funnel { Funnel, OutOfOrder, Standing, StepCount }
import ./shop { hour, shop_after }

test "a refunded order stays canceled when a later cart is left unpaid" {
  orders = shop_after("A cart 0, A payment 1, A refund 2, A cart 10")
  expect orders.standing("A", hour(82)) == Standing { reached: 2, state: :pending(hour(82)) }
  expect orders.standing("A", hour(83)) == Standing { reached: 2, state: :canceled }
  expect orders.report(hour(83)).steps[1]
    == StepCount { name: "payment", reached: 1, expired: 0, canceled: 1 }
}

test "an expired order stays expired when a later cart is canceled" {
  orders = shop_after("A cart 0, A payment 1, A cart 100, A refund 101")
  expect orders.standing("A", hour(101)) == Standing { reached: 2, state: :expired }
}

test "a cancel is the reason up to the furthest attempt's own deadline" {
  in_time = shop_after("A cart 0, A payment 1, A cart 50, A refund 72")
  expect in_time.standing("A", hour(200)) == Standing { reached: 2, state: :canceled }

  too_late = shop_after("A cart 0, A payment 1, A cart 50, A refund 73")
  expect too_late.standing("A", hour(200)) == Standing { reached: 2, state: :expired }
}

test "of the attempts that got furthest, the one that began last gives the reason" {
  paid_again = shop_after("A cart 0, A payment 1, A refund 2, A cart 10, A payment 11")
  expect paid_again.standing("A", hour(83)) == Standing { reached: 2, state: :expired }

  overlapping = shop_after("A cart 0, A cart 10, A payment 20, A refund 75, A cart 80")
  expect overlapping.standing("A", hour(200)) == Standing { reached: 2, state: :canceled }
}

test "attempts that begin at the same time are told apart by their order" {
  unpaid = shop_after("A cart 0, A payment 0, A refund 0, A cart 0")
  expect unpaid.standing("A", hour(73)) == Standing { reached: 2, state: :canceled }

  paid = shop_after("A cart 0, A payment 0, A refund 0, A cart 0, A payment 0")
  expect paid.standing("A", hour(73)) == Standing { reached: 2, state: :expired }
}

test "a misdated page view doesn't stop the feed" {
  orders = shop_after("A cart 0, B cart 1, Z pageview 900000, A payment 2")
  expect orders.latest == hour(2)
  expect orders.report(hour(3)).steps == [
    StepCount { name: "cart", reached: 2, pending: 1 },
    StepCount { name: "payment", reached: 1, pending: 1 },
    StepCount { name: "delivery" },
  ]
}

test "only steps and cancels have to be in time order, even those of a key that hasn't started" {
  var orders = shop_after("Z pageview 5")
  expect orders.latest is none

  orders.record("A", "cart", hour(3))
  orders.record("A", "pageview", hour(1))
  orders.record("Z", "refund", hour(4))
  expect orders.latest == hour(4)
  expect orders.record("A", "payment", hour(3)) fails OutOfOrder { at: hour(3), latest: hour(4) }
  expect orders.standing("A", hour(4)) == Standing { reached: 1, state: :pending(hour(75)) }
}

test "a step that's dated far ahead still moves the funnel on" {
  var orders = shop_after("A cart 0, Z delivery 900000")
  expect orders.record("A", "payment", hour(2)) fails OutOfOrder {
    at: hour(2),
    latest: hour(900_000),
  }
}
