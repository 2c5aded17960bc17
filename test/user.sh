#!/bin/sh
# Adds the package to a separate project, and releases and runs programs there as a user would.
# A user's release checks the package again for the user's own types, so it can fail where the
# package's own passes.
. test/support/user_project.sh

# Adding it doesn't warn of anything unproved, such as a guard that could panic.
if grep -i -e unproved -e 'not proved' ../added; then exit 1; fi

# Each of the README's examples prints what the README says it does.
for heading in 'Counting orders' 'Finding a bad day' 'Months and local days' 'Dates in the future'
do
  release_example "$heading"

  # It makes no claim, so its release has none to prove. If the package left it one, as a
  # `proved require` does, that proof could fail for some type of key.
  if grep '^Proved' ../released; then exit 1; fi
done

# A report can be released for each kind of key, even with a claim that relies on the package's.
cat > src/main.stet <<'END'
import acme/funnel { Funnel, Report, Selection }

data Visit { site: Text, visitor: u64 }
type Visitor = member(Int) | guest_of(Visitor)

fn report_of<K: Key + Copy + Owned>(orders: Funnel<K>, now: Moment) -> Report {
  claim if succeeds {
    every step in 1..result.steps.size {
      result.steps[step].reached <= result.steps[step - 1].reached
    }
  }

  orders.report(now)
}

// A release proves these questions again for each type of key, which takes about ten seconds. So
// they're only asked of the kind that proved.stet leaves out.
fn break_down(key: Visitor) {
  var orders = Funnel<Visitor>.new(["cart"], 1h)
  now = Moment.epoch()
  orders.record(key, "cart", now, segment: "app")

  app = Selection(segment: "app")
  periods = orders.by_period(now, 1h, now, app)
  Console.print("{periods.size} {orders.by_segment(now, app).size} {orders.list(now, app).size}")
  Console.print("{orders.by_beginnings(now, [now], app).size}")
}

fn check_out<K: Key + Copy + Owned>(key: K) {
  var orders = Funnel<K>.new(["cart", "payment"], 1h, cancels: ["quit"])
  now = Moment.epoch() + 5s
  orders.record(key, "cart", Moment.epoch())
  orders.record(key, "payment", now)

  report = report_of(orders, now)
  standing = orders.standing(key, now) else return
  times = report.finish_times else return
  Console.print("{standing.reached} {times.fastest()} {times.median()} {times.mean()}")
}

fn main() {
  check_out<Int>(7)
  check_out<Text>("A-1")
  check_out<List<u8>>([1, 2])
  check_out<(Text, Int)>(("A", 1))
  check_out<Visit>(Visit { site: "shop", visitor: 1 })
  check_out<Visitor>(:guest_of(:member(3)))
  break_down(:guest_of(:member(3)))
}
END
release_prints "$(for _ in 1 2 3 4 5 6; do echo "2 5s 5s 5s"; done)
1 1 1
1"

# A program that rules out every panic can still feed a funnel and read its report.
cat > src/main.stet <<'END'
must not panic

import acme/funnel { Funnel, Selection }

fn main() {
  var orders = Funnel<Text>.new(["cart", "payment"], 1h)
  now = Moment.epoch() + 5s
  orders.record("A-1", "cart", Moment.epoch())
  orders.record("A-1", "payment", now)

  times = orders.report(now).finish_times else return
  early = Selection(before: now)
  periods = orders.by_period(now, 1h, now, early)
  sizes = [periods.size, orders.by_segment(now, early).size, orders.list(now, early).size]
  Console.print("{times.median()} {sizes} {orders.by_beginnings(now, [now], early).size}")
}
END
release_prints "5s [1, 1, 1] 1"

# A type of key may have a single value, as when a program follows just one participant.
cat > src/main.stet <<'END'
import acme/funnel { Funnel }

fn main() {
  var rollout = Funnel<()>.new(["build", "ship"], 1h)
  rollout.record((), "build", Moment.epoch())
  reached = rollout.report(Moment.epoch()).steps.map(step => step.reached)
  Console.print("{reached} {rollout.list(Moment.epoch()).size}")
}
END
release_prints "[1, 0] 1"
