// The feed that we've found to take the most memory. A million orders in ten segments are all under
// way at once. Then most finish, in a scattered order, so that a report has many times to sort
// while the rest still hold on to their memory.

import funnel { Funnel }
import unix { Process }

pub const order_count = 1_000_000
pub const delivery_count = 950_000
pub const year = 365 * 24h

pub fn a_year_of_orders() -> Funnel<Int> {
  var orders = Funnel<Int>.new(["cart", "payment", "delivery"], year, cancels: ["refund"])
  for order in 0..order_count {
    at = Moment.epoch() + year / order_count * order
    orders.record(order, "cart", at, segment: "channel {order % 10}")
    orders.record(order, "payment", at)
  }

  // 7919 is a prime, so no order comes up twice.
  for turn in 0..delivery_count {
    orders.record(turn * 7919 % order_count, "delivery", Moment.epoch() + year)
  }

  orders
}

// The most memory that this process has held so far.
pub fn peak_bytes() -> Int {
  :ok(_, _, peak) =
    Process.resource_usage() else panic("the system didn't report the memory in use")
  peak
}
