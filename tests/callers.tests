// Ways that a program may use the package without naming a segment or a selection. Each would stop
// compiling if a call gained a failure or a required parameter, or a funnel held a Frozen.

import funnel { Funnel, OutOfOrder, Report }

fn one_cart() -> Funnel<Int> {
  var orders = Funnel<Int>.new(["cart", "pay"], 1h) catch _ { panic("the plan is valid") }
  orders.record(1, "cart", Moment.epoch()) catch _ { panic("it's the first event") }
  orders
}

const prepared: Funnel<Int> = one_cart()

fn paid_after(
  record: fn(edit Funnel<Int>, Int, Str, Moment) fails OutOfOrder,
  report: fn(Funnel<Int>, Moment) -> Report fails OutOfOrder,
) -> Int fails OutOfOrder {
  var orders = copy prepared
  record(edit orders, 1, "pay", Moment.epoch())
  report(orders, Moment.epoch()).steps[1].reached
}

expect paid_after(Funnel.record, Funnel.report) == 1
