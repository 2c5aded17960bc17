#!/bin/sh
# Releases small programs that each rely on one thing about a breakdown. They're released one at a
# time, since a release only proves those of the package's claims that its program needs.
. test/support/user_project.sh

# Writes a program whose keys are `one` and `two`, of the type `key`. The first argument goes above
# its main, and the second ends its main.
write_program() {
  cat > src/main.stet <<END
$1

fn main() {
  var orders = funnel.Funnel<$key>.new(["cart", "payment"], 1h)
  now = Moment.from_seconds(1_800_000_000)
  orders.record($one, "cart", now, segment: "web")
  orders.record($two, "cart", now, segment: "app")
  orders.record($two, "payment", now)
  $2
}
END
}

# Writes a program whose function has this result type, claim and body. Main prints the fourth
# argument, in which that function's result is `answer`.
write_claim() {
  write_program "import acme/funnel

fn ask(orders: funnel.Funnel<$key>, now: Moment) -> $1 {
  claim $2

  $3
}" "answer = ask(orders, now)
  Console.print(\"{$4}\")"
}

# The claim that parts are in order by this field, and that no count exceeds the one before it.
in_order_by() {
  echo "if succeeds {
    (every i in 1..result.size { result[i - 1].$1 < result[i].$1 })
      and every part in result {
        steps = part.report.steps
        every step in 1..steps.size { steps[step].reached <= steps[step - 1].reached }
      }
  }"
}

# Writes a program that rules out every panic, and reads the second step of this breakdown's parts.
write_second_step() {
  write_program "must not panic

import acme/funnel" "for part in $1 { Console.print(\"{part.report.steps[1].reached}\") }"
}

release_each() {
  key=$1 one=$2 two=$3
  listed='orders.by_beginnings(now, [now])'
  segments='orders.by_segment(now)'

  for claim in 'if succeeds { result >= 0 }' 'never panics'; do
    write_claim Int "$claim" "$listed.size" answer
    release_prints 1
  done

  for claim in 'if succeeds { every part in result { part.report.steps.size > 0 } }' \
      "$(in_order_by segment)"; do
    write_claim 'List<funnel.SegmentReport>' "$claim" "$segments" answer.size
    release_prints 2
  done

  write_claim 'List<funnel.PeriodReport>' "$(in_order_by beginning)" "$listed" answer.size
  release_prints 1

  write_second_step "$segments"
  release_prints "$(printf '1\n0')"

  write_second_step "$listed"
  release_prints 1
}

release_each Int 1 2
release_each Text '"1"' '"2"'
