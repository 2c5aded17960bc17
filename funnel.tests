import ./helpers { minute }

fn checkout() -> Funnel<Text> {
  Funnel<Text>.new(["cart", "pay", "deliver"], 10m, cancels: ["quit"])
}

expect Funnel<Int>.new([], 1h) fails :no_steps

test "each key has its own attempts" {
  var orders = checkout()
  orders.record("ann", "cart", minute(0))
  orders.record("bob", "cart", minute(1))
  orders.record("ann", "pay", minute(2))
  orders.record("bob", "quit", minute(3))
  expect orders.standing("ann", minute(3)) == Standing { reached: 2, state: :pending(minute(10)) }
  expect orders.standing("bob", minute(3)) == Standing { reached: 1, state: :canceled }
}

test "a key takes no memory until it does the first step" {
  var orders = checkout()
  orders.record("ann", each("pay", "quit", "browse"), minute(5))
  expect orders.standing("ann", minute(5)) is none
  expect orders.participants.is_empty() and orders.latest == minute(5)
}

test "an event from the past is refused, and changes nothing" {
  var orders = checkout()
  orders.record("ann", "cart", minute(5))
  expect orders.record(
    each("ann", "bob"),
    each("cart", "pay", "quit", "browse"),
    minute(4),
  ) fails OutOfOrder { at: minute(4), latest: minute(5) }
  expect orders.standing("ann", minute(5)) == Standing { reached: 1, state: :pending(minute(15)) }
  expect orders.standing("bob", minute(5)) is none
  expect orders.latest == minute(5)
}

test "a question about the past is refused, and one about the future holds up no event" {
  var orders = checkout()
  orders.record("ann", "cart", minute(5))
  expect orders.standing("ann", minute(4)) fails OutOfOrder { .. }
  expect orders.standing("ann", minute(99))?.state == :expired
  orders.record("ann", "pay", minute(6))
  expect orders.standing("ann", minute(6))?.reached == 2
}

test "a key can be a borrowed text or a tuple" {
  var orders = checkout()
  line = "ann,cart"
  orders.record(line[..3], line[4..], minute(0))
  expect orders.standing("ann", minute(0))?.reached == 1

  var seats = Funnel<(Int, Int)>.new(["hold", "buy"], 1m)
  seats.record((7, 12), "hold", minute(0))
  expect seats.standing((7, 12), minute(0))?.reached == 1
}

test "the first and last Moments are measured exactly" {
  first = Moment.checked_from_micros(-(1 << 59)) else panic("it's the first Moment")
  last = Moment.checked_from_micros(1 << 59) else panic("it's the last Moment")
  shortfall = each(0us, 1us)
  var ages = Funnel<Int>.new(["dawn", "dusk"], last - first - shortfall)
  ages.record(1, "dawn", first)
  ages.record(1, "dusk", last)
  ages.record(2, "dawn", last)
  expected: State = if shortfall == 0us { :finished(last - first) } else { :expired }
  expect ages.standing(1, last)?.state == expected
  expect ages.standing(2, last)?.state == :pending(last)
}
