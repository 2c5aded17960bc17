import ./helpers { first_moment, last_moment, minute }

fn checkout() -> Funnel<Text> {
  Funnel<Text>.new(["cart", "pay", "deliver"], 10m, cancels: ["quit"])
}

expect Funnel<Int>.new([], 1h) fails :no_steps

test "each key has its own attempts" {
  var orders = checkout()
  orders.record("ann", "cart", minute(0))
  orders.record("bob", "cart", minute(1))
  orders.record("ann", "pay", minute(2))
  orders.record("bob", "quit", minute(3))
  expect orders.standing("ann", minute(3)) == Standing { reached: 2, state: :pending(minute(10)) }
  expect orders.standing("bob", minute(3)) == Standing { reached: 1, state: :canceled }
}

test "a key takes no memory until it does the first step" {
  var orders = checkout()
  event = each("pay", "quit", "browse")
  orders.record("ann", event, minute(5))
  expect orders.standing("ann", minute(5)) is none
  expect orders.participants.is_empty()
  expect orders.latest == if event == "browse" { none } else { minute(5) }
}

test "a step or a cancel from the past is refused, and changes nothing" {
  var orders = checkout()
  orders.record("ann", "cart", minute(5))
  expect orders.record(
    each("ann", "bob"),
    each("cart", "pay", "quit"),
    minute(4),
  ) fails OutOfOrder { at: minute(4), latest: minute(5) }
  expect orders.standing("ann", minute(5)) == Standing { reached: 1, state: :pending(minute(15)) }
  expect orders.standing("bob", minute(5)) is none
  expect orders.latest == minute(5)
}

test "a refusal gives both times" {
  expect "{OutOfOrder { at: minute(4), latest: minute(5) }}"
    == "1970-01-01T00:04:00.000Z is before the funnel's latest event, at 1970-01-01T00:05:00.000Z"
}

test "a question about the past is refused, and one about the future holds up no event" {
  var orders = checkout()
  orders.record("ann", "cart", minute(5))
  expect orders.standing("ann", minute(4)) fails OutOfOrder { at: minute(4), latest: minute(5) }
  expect orders.standing("ann", minute(99))?.state == :expired
  orders.record("ann", "pay", minute(6))
  expect orders.standing("ann", minute(6))?.reached == 2
}

test "a key can be a borrowed text or a tuple" {
  var orders = checkout()
  line = "ann,cart"
  orders.record(line[..3], line[4..], minute(0))
  expect orders.standing("ann", minute(0))?.reached == 1

  var seats = Funnel<(Int, Int)>.new(["hold", "buy"], 1m)
  seats.record((7, 12), "hold", minute(0))
  expect seats.standing((7, 12), minute(0))?.reached == 1
}

test "the first and last Moments are measured exactly" {
  shortfall = each(0us, 1us)
  var ages = Funnel<Int>.new(["dawn", "dusk"], last_moment - first_moment - shortfall)
  ages.record(1, "dawn", first_moment)
  ages.record(1, "dusk", last_moment)
  ages.record(2, "dawn", last_moment)
  expected: State = if shortfall == 0us { :finished(last_moment - first_moment) } else { :expired }
  expect ages.standing(1, last_moment)?.state == expected
  expect ages.standing(2, last_moment)?.state == :pending(last_moment)
}

test "a funnel with no events reports zeros" {
  expect checkout().report(minute(0)).steps
    == [StepCount { name: "cart" }, StepCount { name: "pay" }, StepCount { name: "deliver" }]
}

test "a report says how many reached each step, and what became of those who went no further" {
  var orders = checkout()
  for key in ["done", "idle", "quits", "back"] { orders.record(key, "cart", minute(0)) }
  for key in ["done", "quits", "back"] { orders.record(key, "pay", minute(1)) }
  orders.record("done", "deliver", minute(2))
  orders.record("quits", "quit", minute(3))
  for key in ["back", "new"] { orders.record(key, "cart", minute(12)) }

  // "back" is pending at the step that its expired attempt reached.
  steps = orders.report(minute(12)).steps
  expect steps == [
    StepCount { name: "cart", reached: 5, pending: 1, expired: 1 },
    StepCount { name: "pay", reached: 3, pending: 1, canceled: 1 },
    StepCount { name: "deliver", reached: 1 },
  ]
  expect steps.map(step => step.lost()) == [1, 1, 0]
  expect orders.report(minute(22)).steps == steps
  expect orders.report(minute(22) + 1us).steps.map(step => step.lost()) == [2, 2, 0]
  expect orders.report(minute(11)) fails OutOfOrder { at: minute(11), latest: minute(12) }
}

test "a key that goes through again and again counts once" {
  var orders = checkout()
  for round in 0..5 {
    for event in ["cart", "cart", "pay", "pay", "quit", "cart", "pay", "deliver"] {
      orders.record("ann", event, minute(round * 60))
    }
  }

  expect orders.report(minute(300)).steps.map(step => step.reached) == [1, 1, 1]
}

test "a report times the finishers, and nobody else" {
  var orders = checkout()
  for key in ["ann", "bob", "cat"] { orders.record(key, "cart", minute(0)) }
  for key in ["ann", "bob", "cat"] { orders.record(key, "pay", minute(1)) }
  expect orders.report(minute(1)).finish_times is none

  orders.record("bob", "deliver", minute(3))
  orders.record("ann", "deliver", minute(8))
  orders.record("cat", "deliver", minute(11))
  expect orders.report(minute(11)).finish_times?.sorted == [3m, 8m]
}
