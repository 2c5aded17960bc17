// Runs a built funnel on a million orders. It checks the answers, and times the breakdowns.

import ../support/crowd { a_year_of_orders, delivery_count, order_count, year }

// `question` returns whether its answer was right.
fn time_of<E>(question: fn() -> Bool fails E) -> Duration fails E {
  start = Clock.monotonic()
  if not question() { panic("an answer about a million orders is wrong") }
  Clock.monotonic() - start
}

fn main() -> u8 {
  orders = a_year_of_orders()
  now = Moment.epoch() + year
  if orders.report(now).steps.map(step => step.reached)
      != [order_count, order_count, delivery_count] {
    Log.line("the report on a million orders is wrong")
    return 1
  }

  days = List.filled_by(365, day => Moment.epoch() + day * 24h)

  // The best of several turns, since a busy machine can hold up any one of them.
  var report = year, by_hour = year, by_day = year, by_segment = year
  for _ in 0..20 {
    report = min(report, time_of(() => orders.report(now).steps[2].reached == delivery_count))
    by_hour = min(by_hour, time_of(() => {
      parts = orders.by_period(now, 1h, Moment.epoch())
      parts.size == 365 * 24 and parts.sum(part => part.report.steps[2].reached) == delivery_count
    }))

    by_day = min(by_day, time_of(() => {
      parts = orders.by_beginnings(now, days)
      parts.size == 365 and parts.sum(part => part.report.steps[2].reached) == delivery_count
    }))

    by_segment = min(by_segment, time_of(() => {
      parts = orders.by_segment(now)
      parts.size == 10 and parts.all(part => part.report.steps[2].reached == delivery_count / 10)
    }))
  }

  // Each takes two or three reports' time.
  if max(by_hour, max(by_day, by_segment)) > report * 5 {
    Log.line(
      "a report took {report}, but {by_hour} by hour, {by_day} by day, {by_segment} by segment"
    )
    return 1
  }

  if orders.list(now).size != order_count
      or orders.list(now, state: :pending).size != order_count - delivery_count {
    Log.line("a list of a million orders is wrong")
    return 1
  }

  0
}
