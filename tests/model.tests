// Compares the package, as a user sees it, with a model that keeps every attempt of every key.

import funnel { Funnel, OutOfOrder, Standing, State, StepCount }
import random
import ../helpers { minute }

data Rules { steps: List<Text>, allowance: Duration }
data Event { key: Int, name: Text, at: Moment }

const cancels: List<Text> = ["quit", "refund"]
const key_count = 3

// Follows the attempt that begins with the first of one key's events. Returns the positions of the
// events that did its steps, and whether it was canceled with time left.
fn follow(rules: Rules, events: [Event]) -> (List<Int>, Bool) {
  var done = List<Int>()
  for position, event in events {
    if done.size == rules.steps.size or event.at > events[0].at + rules.allowance { break }
    if cancels.has(event.name) { return (done, true) }
    if event.name == rules.steps[done.size] { done.push(position) }
  }

  (done, false)
}

fn model_standing(rules: Rules, events: [Event], now: Moment) -> Standing? {
  var reached = 0, loss: State? = none, pending: State? = none, finishes = List<(Int, Duration)>()
  for first, start in events {
    if start.name != rules.steps[0] { continue }

    (done, is_canceled) = follow(rules, events[first..])

    // The furthest attempt did the most steps, and of several such, it began last.
    if done.size >= reached {
      reached = done.size
      loss = if is_canceled { :canceled } else { :expired }
    }

    if done.size == rules.steps.size {
      last = first + done[done.size - 1]
      finishes.push((last, events[last].at - start.at))
    }

    deadline = start.at + rules.allowance
    if not is_canceled and now <= deadline { pending = :pending(deadline) }
  }

  // The first finish counts, and of the attempts that share it, the shortest.
  if finishes.min() is some((_, took)) { return Standing { reached, state: :finished(took) } }
  Standing { reached, state: try (pending else loss) }
}

fn expect_agreement(subject: Funnel<Int>, rules: Rules, log: [Event], now: Moment) {
  var standings = List<Standing>(), durations = List<Duration>()
  for key in 0..key_count {
    expected = model_standing(rules, log.filter(event => event.key == key), now)
    expect subject.standing(key, now) == expected
    if expected is some(standing) { standings.push(standing) }
    if expected?.state is some(:finished(took)) { durations.push(took) }
  }

  report = subject.report(now)
  expect report.steps.size == rules.steps.size
  for step, name in rules.steps {
    here = standings.filter(standing => standing.reached == step + 1)
    expect report.steps[step] == StepCount {
      name,
      reached: standings.count(standing => standing.reached > step),
      pending: here.count(standing => standing.state is :pending(_)),
      expired: here.count(standing => standing.state is :expired),
      canceled: here.count(standing => standing.state is :canceled),
    }
  }

  expect (report.finish_times?.sorted else []) == durations.sorted()
}

fn expect_agreement_throughout(rules: Rules, feed: [Event]) {
  var subject = Funnel<Int>.new(rules.steps, rules.allowance, cancels), log = List<Event>()
  for event in feed {
    if not rules.steps.has(event.name) and not cancels.has(event.name) {
      // The model never hears of an ignored event.
      subject.record(event.key, event.name, event.at)
    } else if log.any(earlier => earlier.at > event.at) {
      expect subject.record(event.key, event.name, event.at) fails OutOfOrder { .. }
    } else {
      subject.record(event.key, event.name, event.at)
      log.push(event)
    }

    latest = log.last()?.at
    expect subject.latest == latest
    for wait in [0m, 2m] {
      expect_agreement(subject, rules, log, (latest else minute(0)) + wait)
    }
  }
}

test "a funnel agrees with the model on random feeds" (seed: u32, wild_date: Moment) {
  var rng = random.new(seed)
  names = ["a", "b", "c", "a", "b", "c", "a", "b", "c", "other", "quit", "refund"]
  steps = List.filled_by(1 + rng.below(5), _ => Text(names[rng.below(3)]))

  // Most events tie with the one before, and a few go back in time. Between them come ignored ones
  // with any date at all.
  gaps = [0, 0, 0, 0, 0, 1, 1, 1, 2, -1]
  var feed = List<Event>(), clock = 0
  for _ in 0..60 {
    clock += gaps[rng.below(gaps.size)]
    feed.push(Event {
      key: rng.below(key_count),
      name: names[rng.below(names.size)],
      at: minute(clock),
    })

    if rng.below(6) == 0 {
      feed.push(Event { key: rng.below(key_count), name: "other", at: wild_date })
    }
  }

  expect_agreement_throughout(Rules { steps, allowance: rng.below(12) * 1m }, feed)
}

test "a funnel agrees with the model on every feed of five events for one key" {
  steps: List<Text> = each(["a", "b", "a"], ["a", "a", "b"])
  names = ["a", "b", "quit"]
  for number in 0..6.pow(5) {
    var feed = List<Event>(), clock = 0, digits = number
    for _ in 0..5 {
      clock += digits % 2
      feed.push(Event { key: 0, name: names[digits % 6 / 2], at: minute(clock) })
      digits /= 6
    }

    expect_agreement_throughout(Rules { steps, allowance: 2m }, feed)
  }
}
