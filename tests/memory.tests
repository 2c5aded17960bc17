// Checks that a funnel's memory depends on its keys and steps, and not on how many events it's fed.

import funnel { Funnel }
import sim
import ../helpers { minute }

// Feeds in a story such as "cart pay" for one key, `times` times over, with a minute between
// events.
fn bytes_to_feed(edit orders: Funnel<Text>, key: Text, story: Str, times: Int) -> Int {
  events = story.words().list()
  var now = orders.latest else minute(0)
  sim.bytes_allocated(() => {
    for _ in 0..times {
      for event in events {
        now += 1m
        orders.record(key, event, now)
      }
    }
  })
}

test "a key's later events take no more memory, whatever becomes of its attempts" {
  story = each(
    "cart",                                               // It keeps starting.
    "cart pay",                                           // It keeps getting partway.
    "cart pay quit quit",                                 // It's canceled.
    "cart browse browse browse browse pay quit deliver",  // It expires, and goes on too late.
    "cart pay deliver",                                   // It has finished.
  )
  var orders = Funnel<Text>.new(["cart", "pay", "deliver"], 3m, cancels: ["quit"])
  expect bytes_to_feed(edit orders, "ann", story, 1) > 0
  expect bytes_to_feed(edit orders, "ann", story, 1000) == 0
}

test "the events of a key that never starts take no memory" {
  var orders = Funnel<Text>.new(["cart", "pay", "deliver"], 3m, cancels: ["quit"])
  expect bytes_to_feed(edit orders, "ann", "pay deliver quit browse", 1000) == 0
}

test "a segment takes no memory unless a key enters in it" {
  var orders = Funnel<Text>.new(["cart", "pay", "deliver"], 3m, cancels: ["quit"])
  orders.record("ann", "cart", minute(0))
  (key, event) = each(("ann", "cart"), ("ann", "quit"), ("ann", "browse"), ("bob", "pay"))
  (owned_key, segments) = (Text(key), List.filled_by(1000, n => "campaign {n}"))
  bytes = sim.bytes_allocated(() => {
    for segment in segments { orders.record(owned_key, event, minute(1), segment) }
  })

  expect bytes == 0
}
