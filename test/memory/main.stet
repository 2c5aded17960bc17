// Asks a built funnel some questions, and prints the bytes that they took for test/memory.sh.

import ../support/crowd { a_year_of_orders, order_count, peak_bytes, year }

const now = Moment.epoch() + year

// Prints the peak after a report, after three breakdowns and after a list. Every answer is kept.
fn main() {
  orders = a_year_of_orders()
  report = orders.report(now)
  after_report = peak_bytes()

  days = orders.by_beginnings(now, List.filled_by(365, day => Moment.epoch() + day * 24h))
  hours = orders.by_period(now, 1h, Moment.epoch())
  segments = orders.by_segment(now)
  after_breakdowns = peak_bytes()

  listed = orders.list(now)
  Console.print("{after_report} {after_breakdowns} {peak_bytes()}")

  sizes = [report.steps[0].reached, days.size, hours.size, segments.size, listed.size]
  if sizes != [order_count, 365, 8760, 10, order_count] { panic("an answer has the wrong size") }
}
