// Breaks a shop's orders down by their entries.

import funnel { SegmentReport, Selection }
import ./shop { five_orders, hour, reached, shop_after }

fn segments(parts: [SegmentReport]) -> List<(Text, List<Int>)> {
  parts.map(part => (part.segment, reached(part.report)))
}

test "a breakdown by segment has each segment that has a selected key" {
  expect segments(five_orders().by_segment(hour(90)))
    == [("", [1, 0, 0]), ("app", [2, 2, 1]), ("web", [2, 1, 0])]
  expect segments(five_orders().by_segment(hour(90), Selection(before: hour(24))))
    == [("app", [1, 1, 1]), ("web", [1, 1, 0])]
  expect five_orders().by_segment(hour(90), Selection(segment: "App")).is_empty()
}

test "segments are in byte order" {
  orders = shop_after(
    "A cart 0 é, B cart 0 b, C cart 0 😀, D cart 0 ab, E cart 0 ～, F cart 0 a, G cart 0 Z, H cart 0"
  )
  expect orders.by_segment(hour(0)).map(part => part.segment)
    == ["", "Z", "a", "ab", "b", "é", "～", "😀"]
}
