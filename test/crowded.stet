// Runs a built funnel on the feed that we've found to take the most memory. A million orders in ten
// segments are all under way at once. Then most finish, in a scattered order, so that the report
// has many times to sort while the rest still hold on to their memory.

import funnel { Funnel }
import unix { Process }

const order_count = 1_000_000
const delivery_count = 950_000
const year = 365 * 24h

fn a_year_of_orders() -> Funnel<Int> {
  var orders = Funnel<Int>.new(["cart", "payment", "delivery"], year, cancels: ["refund"])
  for order in 0..order_count {
    at = Moment.epoch() + year / order_count * order
    orders.record(order, "cart", at, segment: "channel {order % 10}")
    orders.record(order, "payment", at)
  }

  // 7919 is a prime, so no order comes up twice.
  for turn in 0..delivery_count {
    orders.record(turn * 7919 % order_count, "delivery", Moment.epoch() + year)
  }

  orders
}

fn main() -> u8 {
  orders = a_year_of_orders()
  report = orders.report(Moment.epoch() + year)
  if report.steps.map(step => step.reached) != [order_count, order_count, delivery_count] {
    Log.line("the report on a million orders is wrong")
    return 1
  }

  :ok(_, _, peak) =
    Process.resource_usage() else panic("the system didn't report the memory in use")
  if peak > 160_000_000 {
    Log.line("a million orders took {peak} bytes")
    return 1
  }

  0
}
