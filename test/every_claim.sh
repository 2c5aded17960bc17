#!/bin/sh
# Releases a user's program that relies on all that README.md calls proved about the three
# breakdowns. It claims each thing in a user's words, with no spec function of the package's and no
# proof step. Each argument is a key, for whose type it asks its questions. With none, that's an Int.
. test/support/user_project.sh

[ $# -gt 0 ] || set -- 1

cat > src/main.stet <<'END'
must not panic

import acme/funnel { Funnel, PeriodReport, Report, SegmentReport, Selection }

pub data Visit { site: Text, visitor: u64 }

spec fn finishers(report: Report, took: Duration) -> Int {
  if report.finish_times is some(times) { times.sorted.count_of(took) } else { 0 }
}
END

count=0
calls=

# Adds a function that returns the breakdown `question`, and makes this claim.
rely_on() {
  count=$((count + 1))
  calls="$calls
  parts += ask_$count(orders, now, ${arguments}Selection.all()).size"
  cat >> src/main.stet <<END

fn ask_$count<K: Key + Copy + Owned>(
  orders: Funnel<K>, now: Moment, ${parameters}selection: Selection,
) -> List<$part> {
  claim $(echo "$1" | tr -s '\n ' ' ')

  orders.$question
}
END
}

of_answer() { rely_on "if succeeds { $1 }"; }
of_each_part() { of_answer "every part in result { $1 }"; }
of_steps() { of_each_part "steps = part.report.steps; $1"; }

# What's proved of any breakdown. `label` is the field that names a part, `is_in` says whether `key`
# is in `part`, and `refusals` has the reasons to refuse, other than the time.
rely_on_breakdown() {
  whole='orders.report(now, selection)'
  keys='orders.list(now, selection)'

  rely_on 'never panics'
  rely_on "fails == ((orders.latest is some(latest) and now < latest)$refusals)"

  # Each part keeps the rules of a report.
  of_steps "steps.size == $whole.steps.size
    and every i, step in steps { step.name == $whole.steps[i].name }"
  of_steps 'every i in 1..steps.size { steps[i].reached <= steps[i - 1].reached }'
  of_steps 'every i in 1..steps.size {
    steps[i - 1].reached == steps[i].reached + steps[i - 1].pending + steps[i - 1].lost()
  }'
  of_steps 'steps.last() is some(last) and last.pending == 0 and last.lost() == 0'
  of_steps 'steps.last() is some(last) and if part.report.finish_times is some(times) {
    times.sorted.size == last.reached and last.reached > 0
  } else {
    last.reached == 0
  }'
  of_each_part 'if part.report.finish_times is some(times) {
    times.fastest() <= times.median() <= times.slowest()
      and every i in 1..times.sorted.size { times.sorted[i - 1] <= times.sorted[i] }
  }'

  # The parts are in order, and none is empty.
  of_answer "every i in 1..result.size { result[i - 1].$label < result[i].$label }"
  of_each_part 'part.report.steps[0].reached > 0'

  # Each selected key is in its own part, and no other.
  of_answer "every key in $keys { any part in result { $is_in } }"
  of_each_part "part.report.steps[0].reached == $keys.count(key => $is_in)"
  of_each_part "every i, step in part.report.steps {
    step.reached == $keys.count(key => $is_in and key.standing.reached > i)
  }"
  for state in 'pending(_)' expired canceled; do
    of_each_part "every i, step in part.report.steps {
      step.${state%(*} == $keys.count(key => $is_in
        and key.standing.reached == i + 1 and key.standing.state is :$state)
    }"
  done
  of_each_part "every took: Duration {
    finishers(part.report, took)
      == $keys.count(key => $is_in and key.standing.state == :finished(took))
  }"

  # Together they have the counts and finish times of the selection's report.
  for field in reached pending expired canceled; do
    of_answer "every i, total in $whole.steps {
      total.$field == result.sum(part => part.report.steps[i].$field)
    }"
  done
  of_answer "every took: Duration {
    finishers($whole, took) == result.sum(part => finishers(part.report, took))
  }"

  # The program declares two steps, so it can read the second with no test of its own.
  calls="$calls
  for part in orders.$question { names.add(part.report.steps[1].name) }"
}

question='by_period(now, length, origin, selection)' part=PeriodReport label=beginning
parameters='length: Duration, origin: Moment, ' arguments='length, origin, '
is_in='length > 0s and part.beginning == key.entered
      - (key.entered - origin).micros().floor_mod(length.micros()) * 1us'
refusals=' or length <= 0s'
rely_on_breakdown

question='by_beginnings(now, beginnings, selection)' part=PeriodReport label=beginning
parameters='beginnings: [Moment], ' arguments='beginnings, '
is_in='part.beginning <= key.entered
      and beginnings.all(next => next <= part.beginning or key.entered < next)'
refusals=' or beginnings.is_empty()
    or any i in 1..beginnings.size { beginnings[i] <= beginnings[i - 1] }'
rely_on_breakdown
of_each_part 'beginnings.has(part.beginning) or part.beginning.micros() == -(1 << 59)'
of_each_part 'if selection.from == beginnings[0] { beginnings.has(part.beginning) }'

question='by_segment(now, selection)' part=SegmentReport label=segment
parameters= arguments=
is_in='key.segment == part.segment'
refusals=
rely_on_breakdown
of_each_part 'if selection.segment is some(wanted) { part.segment == wanted }'

cat >> src/main.stet <<END

fn ask_each<K: Key + Copy + Owned>(key: K) {
  var orders = Funnel<K>.new(["cart", "payment"], 1h), parts = 0, names = Set<Text>()
  now = Moment.epoch()
  (length, origin, beginnings, selection) = (1h, now, [now], Selection.all())
  orders.record(key, "cart", now)$calls
  Console.print("{parts} {names.keys().join(" ")}")
}

fn main() {
$(printf '  ask_each(%s)\n' "$@")
}
END
stet fmt src/main.stet
release_prints "$(for _ in "$@"; do echo "$count payment"; done)"
