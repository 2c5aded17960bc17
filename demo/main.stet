// A program that uses the package, to see where a week's orders stall.

import funnel { Funnel, Report }
import time
import unicode

// Each event has a time, an order's number and a name.
const feed: List<(Text, Int, Text)> = [
  ("2027-01-04T09:00:00Z", 101, "cart"),
  ("2027-01-04T09:10:00Z", 101, "payment"),
  ("2027-01-04T10:00:00Z", 102, "cart"),  // This cart is left for four days.
  ("2027-01-04T11:00:00Z", 103, "cart"),  // This one is left for good.
  ("2027-01-05T08:00:00Z", 104, "cart"),
  ("2027-01-05T08:05:00Z", 104, "payment"),
  ("2027-01-05T15:00:00Z", 101, "delivery"),
  ("2027-01-05T16:00:00Z", 104, "refund"),
  ("2027-01-08T10:00:00Z", 102, "cart"),  // It starts again, and this time it gets through.
  ("2027-01-08T10:02:00Z", 102, "payment"),
  ("2027-01-09T12:00:00Z", 105, "cart"),
  ("2027-01-09T12:30:00Z", 105, "payment"),
  ("2027-01-10T12:00:00Z", 102, "delivery"),
]

fn moment(text: Str) -> Moment { time.parse(text) else panic("the demo's times are valid") }

fn print_report(report: Report) {
  var rows: List<List<Text>> = [["step", "reached", "pending", "expired", "canceled"]]
  for step in report.steps {
    rows.push([step.name, "{step.reached}", "{step.pending}", "{step.expired}", "{step.canceled}"])
  }

  Console.print(unicode.format_table(rows, [:left, :right, :right, :right, :right]).trim_end())

  if report.finish_times is some(times) {
    Console.print(
      "Finishers took {times.fastest() / 1h} to {times.slowest() / 1h} hours, and {times.mean() / 1h} on average."
    )
  }
}

fn main() {
  var orders = Funnel<Int>.new(["cart", "payment", "delivery"], 72h, cancels: ["refund"])
  for (at, order, event) in feed { orders.record(order, event, moment(at)) }

  now = moment("2027-01-10T18:00:00Z")
  print_report(orders.report(now))

  if orders.standing(105, now)?.state is some(:pending(deadline)) {
    Console.print("Order 105 has until {deadline}.")
  }
}
