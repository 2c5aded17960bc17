// Breaks a shop's orders down by their entries.

import funnel { Funnel, SegmentReport, Selection }
import ../helpers { first_moment, last_moment }
import ./shop { five_orders, hour, periods, reached, shop_after }

fn segments(parts: [SegmentReport]) -> List<(Text, List<Int>)> {
  parts.map(part => (part.segment, reached(part.report)))
}

test "a breakdown by segment has each segment that has a selected key" {
  expect segments(five_orders().by_segment(hour(90)))
    == [("", [1, 0, 0]), ("app", [2, 2, 1]), ("web", [2, 1, 0])]
  expect segments(five_orders().by_segment(hour(90), Selection(before: hour(24))))
    == [("app", [1, 1, 1]), ("web", [1, 1, 0])]
  expect five_orders().by_segment(hour(90), Selection(segment: "App")).is_empty()
}

test "segments are in byte order" {
  orders = shop_after(
    "A cart 0 é, B cart 0 b, C cart 0 😀, D cart 0 ab, E cart 0 ～, F cart 0 a, G cart 0 Z, H cart 0"
  )
  expect orders.by_segment(hour(0)).map(part => part.segment)
    == ["", "Z", "a", "ab", "b", "é", "～", "😀"]
}

test "a breakdown by period has each period in which a selected key entered" {
  expect periods(five_orders().by_period(hour(90), 24h, hour(0)))
    == [(hour(0), [2, 2, 1]), (hour(24), [2, 1, 0]), (hour(72), [1, 0, 0])]

  web = Selection(from: hour(3), segment: "web")
  expect periods(five_orders().by_period(hour(90), 24h, hour(0), web))
    == [(hour(0), [1, 1, 0]), (hour(72), [1, 0, 0])]
}

test "periods are counted back from an origin that's in the future" {
  expect periods(five_orders().by_period(hour(90), 24h, hour(245)))
    == [(hour(-19), [1, 1, 1]), (hour(5), [3, 2, 0]), (hour(77), [1, 0, 0])]
}

test "an old period's counts change when a key starts again" {
  var orders = shop_after("F payment 0 mail, F pageview 1 ad, F cart 2 app, G cart 3 web")
  expect periods(orders.by_period(hour(99), 24h, hour(0))) == [(hour(0), [2, 0, 0])]

  orders.record("F", "cart", hour(100), segment: "web")
  orders.record("F", "payment", hour(101))
  orders.record("F", "delivery", hour(110))
  expect periods(orders.by_period(hour(110), 24h, hour(0))) == [(hour(0), [2, 1, 1])]
}

test "periods and selections are exact at the first and last Moments" {
  var ages = Funnel<Int>.new(["dawn"], 0s)
  for key, at in [first_moment, first_moment + 1us, last_moment] { ages.record(key, "dawn", at) }

  // The first of these periods would begin before the first Moment.
  expect periods(ages.by_period(last_moment, last_moment - first_moment, first_moment + 1us))
    == [(first_moment, [1]), (first_moment + 1us, [2])]
  expect periods(
    ages.by_period(last_moment, last_moment - first_moment, each(first_moment, last_moment))
  ) == [(first_moment, [2]), (last_moment, [1])]
  expect periods(ages.by_period(last_moment, 1us, last_moment))
    == [(first_moment, [1]), (first_moment + 1us, [1]), (last_moment, [1])]
  expect reached(ages.report(last_moment, Selection(from: first_moment))) == [3]
  expect reached(ages.report(last_moment, Selection(before: last_moment))) == [2]
}
