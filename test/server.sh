#!/bin/sh
# Releases README.md's example for a server, with tests of its port beside it, and runs it.
. test/support/shop.sh

readme_block stet 5 > src/main.stet
grep -q 'locked port' src/main.stet || { echo "README.md has no example for a server"; exit 1; }

cat > src/main.tests <<'END'
import time

// A clock that gives these readings in turn, and then starts again.
locked type WindupClock { readings: List<Moment>, turn: Int = 0 }

WindupClock is Clock {
  fn now(edit self) -> Moment {
    @turn += 1
    @readings[(@turn - 1) % @readings.size]
  }

  fn monotonic(self) -> MonotonicTime { panic("the example only reads the date") }
  fn monotonic_micros(self) -> Int { panic("the example only reads the date") }
}

fn new_orders() -> LiveFunnel { LiveFunnel { funnel: Funnel.new(["cart", "payment"], 72h) } }

test "nothing is refused when the clock is set back" {
  noon = time.parse("2027-01-07T12:00:00Z") else panic("it's a date and a time")
  with Clock = WindupClock { readings: [noon + 10s, noon + 5s, noon + 5s] } {
    with Orders = new_orders() {
      Orders.record(1, "cart")
      Orders.record(2, "cart")
      cart = Orders.report().steps[0]
      expect cart.reached == 2 and cart.pending == 2
    }
  }
}
END

# Four cores record 250,000 carts each, and a refusal would end the program.
release_prints "$(readme_block text 5)"
test "$(cat ../printed)" = "carts: 1000000"

# It takes half a second, but other scripts are running too.
timeout 10 out/main > /dev/null 2>&1
