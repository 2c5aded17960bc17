// Runs a built funnel on the feed that we've found to take the most memory. A million orders in ten
// segments are all under way at once. Then most finish, in a scattered order, so that the report
// has many times to sort while the rest still hold on to their memory. It also times the
// breakdowns.

import funnel { Funnel }
import unix { Process }

const order_count = 1_000_000
const delivery_count = 950_000
const year = 365 * 24h

fn a_year_of_orders() -> Funnel<Int> {
  var orders = Funnel<Int>.new(["cart", "payment", "delivery"], year, cancels: ["refund"])
  for order in 0..order_count {
    at = Moment.epoch() + year / order_count * order
    orders.record(order, "cart", at, segment: "channel {order % 10}")
    orders.record(order, "payment", at)
  }

  // 7919 is a prime, so no order comes up twice.
  for turn in 0..delivery_count {
    orders.record(turn * 7919 % order_count, "delivery", Moment.epoch() + year)
  }

  orders
}

// `question` returns whether its answer was right.
fn time_of<E>(question: fn() -> Bool fails E) -> Duration fails E {
  start = Clock.monotonic()
  if not question() { panic("an answer about a million orders is wrong") }
  Clock.monotonic() - start
}

fn main() -> u8 {
  orders = a_year_of_orders()
  now = Moment.epoch() + year
  if orders.report(now).steps.map(step => step.reached)
      != [order_count, order_count, delivery_count] {
    Log.line("the report on a million orders is wrong")
    return 1
  }

  :ok(_, _, peak) =
    Process.resource_usage() else panic("the system didn't report the memory in use")
  if peak > 160_000_000 {
    Log.line("a million orders took {peak} bytes")
    return 1
  }

  days = List.filled_by(365, day => Moment.epoch() + day * 24h)

  // The best of several turns, since a busy machine can hold up any one of them.
  var report = year, by_hour = year, by_day = year, by_segment = year
  for _ in 0..20 {
    report = min(report, time_of(() => orders.report(now).steps[2].reached == delivery_count))
    by_hour = min(by_hour, time_of(() => {
      parts = orders.by_period(now, 1h, Moment.epoch())
      parts.size == 365 * 24 and parts.sum(part => part.report.steps[2].reached) == delivery_count
    }))

    by_day = min(by_day, time_of(() => {
      parts = orders.by_beginnings(now, days)
      parts.size == 365 and parts.sum(part => part.report.steps[2].reached) == delivery_count
    }))

    by_segment = min(by_segment, time_of(() => {
      parts = orders.by_segment(now)
      parts.size == 10 and parts.all(part => part.report.steps[2].reached == delivery_count / 10)
    }))
  }

  // Each takes two or three reports' time.
  if max(by_hour, max(by_day, by_segment)) > report * 5 {
    Log.line(
      "a report took {report}, but {by_hour} by hour, {by_day} by day, {by_segment} by segment"
    )
    return 1
  }

  if orders.list(now).size != order_count
      or orders.list(now, state: :pending).size != order_count - delivery_count {
    Log.line("a list of a million orders is wrong")
    return 1
  }

  0
}
