// Follows a shop's orders through the package, as a user sees it. Times are in hours.

import funnel { Funnel, Standing, StepCount }

fn hour(n: Int) -> Moment { Moment.epoch() + n * 1h }

// A new funnel that has taken a story such as "A cart 0, A payment 1".
fn shop_after(story: Str) -> Funnel<Text> {
  var orders = Funnel<Text>.new(["cart", "payment", "delivery"], 72h, cancels: ["refund"])
  for line in story.split(',') {
    [key, event, at] = line.words().list() else panic("\"{line}\" isn't an event")
    orders.record(key, event, hour(at.to_int() else panic("\"{line}\" has no time")))
  }

  orders
}

test "a refunded order stays canceled when a later cart is left unpaid" {
  orders = shop_after("A cart 0, A payment 1, A refund 2, A cart 10")
  expect orders.standing("A", hour(82)) == Standing { reached: 2, state: :pending(hour(82)) }
  expect orders.standing("A", hour(83)) == Standing { reached: 2, state: :canceled }
  expect orders.report(hour(83)).steps[1]
    == StepCount { name: "payment", reached: 1, expired: 0, canceled: 1 }
}

test "an expired order stays expired when a later cart is canceled" {
  orders = shop_after("A cart 0, A payment 1, A cart 100, A refund 101")
  expect orders.standing("A", hour(101)) == Standing { reached: 2, state: :expired }
}

test "a cancel is the reason up to the furthest attempt's own deadline" {
  in_time = shop_after("A cart 0, A payment 1, A cart 50, A refund 72")
  expect in_time.standing("A", hour(200)) == Standing { reached: 2, state: :canceled }

  too_late = shop_after("A cart 0, A payment 1, A cart 50, A refund 73")
  expect too_late.standing("A", hour(200)) == Standing { reached: 2, state: :expired }
}

test "of the attempts that got furthest, the one that began last gives the reason" {
  paid_again = shop_after("A cart 0, A payment 1, A refund 2, A cart 10, A payment 11")
  expect paid_again.standing("A", hour(83)) == Standing { reached: 2, state: :expired }

  overlapping = shop_after("A cart 0, A cart 10, A payment 20, A refund 75, A cart 80")
  expect overlapping.standing("A", hour(200)) == Standing { reached: 2, state: :canceled }
}

test "attempts that begin at the same time are told apart by their order" {
  unpaid = shop_after("A cart 0, A payment 0, A refund 0, A cart 0")
  expect unpaid.standing("A", hour(73)) == Standing { reached: 2, state: :canceled }

  paid = shop_after("A cart 0, A payment 0, A refund 0, A cart 0, A payment 0")
  expect paid.standing("A", hour(73)) == Standing { reached: 2, state: :expired }
}
