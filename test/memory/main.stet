// Asks a built funnel some questions, and prints the bytes that they took for test/memory.sh.

import funnel { Funnel }
import ../support/crowd { a_year_of_orders, order_count, peak_bytes, year }

const now = Moment.epoch() + year

// Prints the peak after a report, after three breakdowns and after a list. Every answer is kept.
fn ask_everything() {
  orders = a_year_of_orders()
  report = orders.report(now)
  after_report = peak_bytes()

  days = orders.by_beginnings(now, List.filled_by(365, day => Moment.epoch() + day * 24h))
  hours = orders.by_period(now, 1h, Moment.epoch())
  segments = orders.by_segment(now)
  after_breakdowns = peak_bytes()

  listed = orders.list(now)
  Console.print("{after_report} {after_breakdowns} {peak_bytes()}")

  sizes = [report.steps[0].reached, days.size, hours.size, segments.size, listed.size]
  if sizes != [order_count, 365, 8760, 10, order_count] { panic("an answer has the wrong size") }
}

fn part_for_each_key() {
  parts = a_year_of_orders().by_period(now, 1us, Moment.epoch())
  Console.print("{peak_bytes()}")
  if parts.size != order_count { panic("some keys share a part") }
}

fn feed_a_copy() {
  orders = a_year_of_orders()
  var other = copy orders
  other.record(0, "refund", now + 1s)
  Console.print("{peak_bytes()}")
  if orders.latest == other.latest { panic("the copy isn't separate") }
}

// Prints what a list takes for each of its keys.
fn list_texts(key_bytes: Int, segment_bytes: Int) {
  var orders = Funnel<Text>.new(["cart", "payment", "delivery"], year)
  for order in 0..100_000 {
    segment = "{order % 10}".pad_start(segment_bytes)
    orders.record("{order}".pad_start(key_bytes), "cart", now, segment)
  }

  before = peak_bytes()
  listed = orders.list(now)
  Console.print("{(peak_bytes() - before) / listed.size}")
}

fn main() {
  match Env.args() {
    ["everything"] => ask_everything()
    ["parts"] => part_for_each_key()
    ["copy"] => feed_a_copy()
    ["list", key, segment] =>
      list_texts(key.to_int() else panic("not a size"), segment.to_int() else panic("not a size"))
    else => panic("test/memory.sh gives the arguments")
  }
}
