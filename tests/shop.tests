// The shop that the tests follow. Times are in hours.

import funnel { Funnel, PeriodReport, Report }

pub fn hour(n: Int) -> Moment { Moment.epoch() + n * 1h }

// A new funnel that has taken a story such as "A cart 0 app, A payment 1", where app is a segment.
pub fn shop_after(story: Str) -> Funnel<Text> {
  var orders = Funnel<Text>.new(["cart", "payment", "delivery"], 72h, cancels: ["refund"])
  for line in story.split(',') {
    words = line.words().list()
    [key, event, hours, ..] = words else panic("\"{line}\" isn't an event")
    at = hour(hours.to_int() else panic("\"{line}\" has no time"))
    if words.get(3) is some(segment) {
      orders.record(key, event, at, segment)
    } else {
      orders.record(key, event, at)
    }
  }

  orders
}

pub fn five_orders() -> Funnel<Text> {
  shop_after(
    "A cart 0 app, B cart 5 web, A payment 6 web, B payment 7, B refund 8, D cart 24, "
      + "C cart 24 app, C payment 25, A delivery 30, E cart 80 web"
  )
}

// How many reached each step.
pub fn reached(report: Report) -> List<Int> { report.steps.map(step => Int(step.reached)) }

// When each period begins, and how many reached each step in it.
pub fn periods(parts: [PeriodReport]) -> List<(Moment, List<Int>)> {
  parts.map(part => (part.beginning, reached(part.report)))
}
