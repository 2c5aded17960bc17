// Runs a built funnel at size: a million orders, and one order with five million events. It
// checks their answers, and the memory that they take.

import funnel { Funnel }
import ./support/crowd { peak_bytes }

const order_count = 1_000_000

// An order's number decides its fate, and a new one starts each second.
fn many_orders() -> Bool {
  var orders = Funnel<Int>.new(["cart", "payment", "delivery"], 1000s, cancels: ["refund"])
  for second in 0..order_count + 20 {
    now = Moment.from_seconds(second)
    (paying, leaving) = (second - 10, second - 20)
    if second < order_count { orders.record(second, "cart", now) }
    if paying % 4 != 0 { orders.record(paying, "payment", now) }
    if leaving % 4 == 2 { orders.record(leaving, "refund", now) }
    if leaving % 4 == 3 { orders.record(leaving, "delivery", now) }
  }

  // The last 980 orders to start are still within their allowance.
  report = orders.report(Moment.from_seconds(order_count + 20))
  counts = report.steps.map(step => (step.reached, step.pending, step.expired, step.canceled))
  counts == [(1_000_000, 245, 249_755, 0), (750_000, 245, 249_755, 250_000), (250_000, 0, 0, 0)]
    and report.finish_times?.mean() == 20s
}

fn one_busy_order() -> Bool {
  var orders = Funnel<Int>.new(["cart", "payment", "delivery"], 10_000h)
  for second in 0..5_000_000 {
    orders.record(1, if second % 2 == 0 { "cart" } else { "payment" }, Moment.from_seconds(second))
  }

  end = Moment.from_seconds(5_000_000)
  orders.record(1, "delivery", end)
  orders.standing(1, end)?.state == :finished(2s)
}

fn main() -> u8 {
  // The busy order goes first, since the million would hide its peak.
  baseline = peak_bytes()
  if not one_busy_order() {
    Log.line("the busy order wasn't timed from its latest start")
    return 1
  }

  // It needs next to nothing, and one byte for each event would be more than twice this limit.
  if peak_bytes() - baseline > 2_000_000 {
    Log.line("the busy order took {peak_bytes() - baseline} bytes")
    return 1
  }

  if not many_orders() {
    Log.line("the report on a million orders is wrong")
    return 1
  }

  // Even this development build has to stay within 160 bytes a key, on an everyday feed.
  if peak_bytes() - baseline > 160 * order_count {
    Log.line("a million orders took {peak_bytes() - baseline} bytes")
    return 1
  }

  0
}
