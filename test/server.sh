#!/bin/sh
# Releases README.md's example for a server, with tests of its port beside it, and runs it.
. test/support/user_project.sh

cat > src/main.tests <<'END'
import time

// A clock that gives these readings in turn, and then starts again.
locked type WindupClock { readings: List<Moment>, turn: Int = 0 }

WindupClock is Clock {
  fn now(edit self) -> Moment {
    @turn += 1
    @readings[(@turn - 1) % @readings.size]
  }

  fn monotonic(self) -> MonotonicTime { panic("the example only reads the date") }
  fn monotonic_micros(self) -> Int { panic("the example only reads the date") }
}

fn new_orders() -> LiveFunnel { LiveFunnel { funnel: Funnel.new(["cart", "payment"], 72h) } }

test "nothing is refused when the clock is set back" {
  noon = time.parse("2027-01-07T12:00:00Z") else panic("it's a date and a time")
  with Clock = WindupClock { readings: [noon + 10s, noon + 5s, noon + 5s] } {
    with Orders = new_orders() {
      Orders.record(1, "cart")
      Orders.record(2, "cart")
      cart = Orders.report().steps[0]
      expect cart.reached == 2 and cart.pending == 2
    }
  }
}

test "cores that act at once are all counted, whatever the clock reads" (
  first: Moment,
  later: List<Moment>,
) {
  simulate(only: [], () => {
    with Clock = WindupClock { readings: [first] + later } {
      with Orders = new_orders() {
        seen = cores.map([1, 2, 3], order => {
          Orders.record(order, "cart")
          Orders.report().steps[0].reached
        })

        expect seen.min() != 0 and seen.max() == 3
      }
    }
  })
}
END

# Four cores record 250,000 carts each, and a refusal would end the program.
release_example 'In a server'
test "$(cat ../printed)" = "carts: 1000000"

# It takes half a second, but other scripts are running too.
timeout 10 out/main > /dev/null 2>&1

# No state of the funnel and no reading of the clock gets an event or a question refused.
cat >> src/main.stet <<'END'

pub fn record_and_ask(edit orders: LiveFunnel, order: Int, event: Str) {
  claim succeeds

  orders.record(order, event)
  _ = orders.report()
}
END
stet prove
