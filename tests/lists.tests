// Lists a shop's orders, with their entries.

import funnel { Funnel, ListedKey, OutOfOrder, Selection, Standing, State }
import ./shop { five_orders, hour, shop_after }

fn listed(key: Text, entered: Int, segment: Text, reached: Size, state: State) -> ListedKey<Text> {
  ListedKey { key, entered: hour(entered), segment, standing: Standing { reached, state } }
}

test "a list has each key's entry and standing, in the order that the entries were fed" {
  expect five_orders().list(hour(90)) == [
    listed("A", 0, "app", 3, :finished(30h)),
    listed("B", 5, "web", 2, :canceled),
    listed("D", 24, "", 1, :pending(hour(96))),
    listed("C", 24, "app", 2, :pending(hour(96))),
    listed("E", 80, "web", 1, :pending(hour(152))),
  ]
  expect five_orders().list(hour(79)) fails OutOfOrder { at: hour(79), latest: hour(80) }
}

test "a key enters by the first of its first steps that's taken, and never again" {
  var orders = shop_after("F payment 0 mail, F pageview 1 ad, F cart 2 app")
  expect orders.record("G", "cart", hour(1), segment: "app") fails OutOfOrder { .. }
  orders.record("G", "cart", hour(3), segment: "web")
  orders.record("F", "cart", hour(100), segment: "web")
  orders.record("F", "payment", hour(101))
  orders.record("F", "delivery", hour(110))
  expect orders.list(hour(110))
    == [listed("F", 2, "app", 3, :finished(10h)), listed("G", 3, "web", 1, :expired)]
}

test "a key that entered with no segment doesn't get one later" {
  orders = shop_after("A cart 0, A payment 1 app, A refund 2 app, A cart 3 app")
  expect orders.list(hour(3)) == [listed("A", 0, "", 2, :pending(hour(75)))]
}

test "a key that finishes as it enters keeps its entry" {
  var carts = Funnel<Text>.new(["cart"], 72h, cancels: ["refund"])
  carts.record("H", "cart", hour(0), segment: "app")
  carts.record("H", "cart", hour(30), segment: "web")
  expect carts.list(hour(30)) == [listed("H", 0, "app", 1, :finished(0h))]
  expect carts.by_segment(hour(30)).map(part => part.segment) == ["app"]
}

fn keys(orders: [ListedKey<Text>]) -> Text { orders.map(order => order.key).join(" ") }

test "a list can be narrowed to a number of steps, a state or both" {
  orders = five_orders()
  expect keys(orders.list(hour(90), reached: 2)) == "B C"
  expect keys(orders.list(hour(90), reached: 2, state: :pending)) == "C"
  expect keys(orders.list(hour(90), reached: each(-1, 0, 4))) == ""
  expect keys(orders.list(hour(90), state: :finished)) == "A"
  expect keys(orders.list(hour(90), state: :canceled)) == "B"
  expect keys(orders.list(hour(90), Selection(segment: "web"), state: :pending)) == "E"
}

test "a list is narrowed by how its keys stand when it's asked for" {
  expect keys(five_orders().list(hour(96), state: :expired)) == ""
  expect keys(five_orders().list(hour(97), state: :expired)) == "D C"
}
