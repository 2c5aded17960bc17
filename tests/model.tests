// Compares the package, as a user sees it, with a model that keeps every attempt of every key.

import funnel {
  Funnel, ListedKey, OutOfOrder, Report, Selection, Standing, State, StateKind, StepCount,
}
import random
import ../helpers { first_moment, minute }

data Rules { steps: List<Text>, allowance: Duration }
data Event { key: Int, name: Text, at: Moment, segment: Text = "" }

const cancels: List<Text> = ["quit", "refund"]
const key_count = 3

// Follows the attempt that begins with the first of one key's events. Returns the positions of the
// events that did its steps, and whether it was canceled with time left.
fn follow(rules: Rules, events: [Event]) -> (List<Int>, Bool) {
  var done = List<Int>()
  for position, event in events {
    if done.size == rules.steps.size or event.at > events[0].at + rules.allowance { break }
    if cancels.has(event.name) { return (done, true) }
    if event.name == rules.steps[done.size] { done.push(position) }
  }

  (done, false)
}

fn model_standing(rules: Rules, events: [Event], now: Moment) -> Standing? {
  var reached = 0, loss: State? = none, pending: State? = none, finishes = List<(Int, Duration)>()
  for first, start in events {
    if start.name != rules.steps[0] { continue }

    (done, is_canceled) = follow(rules, events[first..])

    // The furthest attempt did the most steps, and of several such, it began last.
    if done.size >= reached {
      reached = done.size
      loss = if is_canceled { :canceled } else { :expired }
    }

    if done.size == rules.steps.size {
      last = first + done[done.size - 1]
      finishes.push((last, events[last].at - start.at))
    }

    deadline = start.at + rules.allowance
    if not is_canceled and now <= deadline { pending = :pending(deadline) }
  }

  // The first finish counts, and of the attempts that share it, the shortest.
  if finishes.min() is some((_, took)) { return Standing { reached, state: :finished(took) } }
  Standing { reached, state: try (pending else loss) }
}

fn expect_report(report: Report, rules: Rules, standings: [Standing]) {
  expect report.steps.size == rules.steps.size
  for step, name in rules.steps {
    here = standings.filter(standing => standing.reached == step + 1)
    expect report.steps[step] == StepCount {
      name,
      reached: standings.count(standing => standing.reached > step),
      pending: here.count(standing => standing.state is :pending(_)),
      expired: here.count(standing => standing.state is :expired),
      canceled: here.count(standing => standing.state is :canceled),
    }
  }

  durations = standings.filter_map(key => if key.state is :finished(took) { took } else { none })
  expect (report.finish_times?.sorted else []) == durations.sorted()
}

fn expect_agreement(subject: Funnel<Int>, rules: Rules, log: [Event], now: Moment) {
  var standings = List<Standing>()
  for key in 0..key_count {
    expected = model_standing(rules, log.filter(event => event.key == key), now)
    expect subject.standing(key, now) == expected
    if expected is some(standing) { standings.push(standing) }
  }

  expect_report(subject.report(now), rules, standings)
}

fn expect_agreement_throughout(rules: Rules, feed: [Event]) {
  var subject = Funnel<Int>.new(rules.steps, rules.allowance, cancels), log = List<Event>()
  for event in feed {
    if not rules.steps.has(event.name) and not cancels.has(event.name) {
      // The model never hears of an ignored event.
      subject.record(event.key, event.name, event.at)
    } else if log.any(earlier => earlier.at > event.at) {
      expect subject.record(event.key, event.name, event.at) fails OutOfOrder { .. }
    } else {
      subject.record(event.key, event.name, event.at)
      log.push(event)
    }

    latest = log.last()?.at
    expect subject.latest == latest
    for wait in [0m, 2m] {
      expect_agreement(subject, rules, log, (latest else minute(0)) + wait)
    }
  }
}

test "a funnel agrees with the model on random feeds" (seed: u32, wild_date: Moment) {
  var rng = random.new(seed)
  names = ["a", "b", "c", "a", "b", "c", "a", "b", "c", "other", "quit", "refund"]
  steps = List.filled_by(1 + rng.below(5), _ => Text(names[rng.below(3)]))

  // Most events tie with the one before, and a few go back in time. Between them come ignored ones
  // with any date at all.
  gaps = [0, 0, 0, 0, 0, 1, 1, 1, 2, -1]
  var feed = List<Event>(), clock = 0
  for _ in 0..60 {
    clock += gaps[rng.below(gaps.size)]
    feed.push(Event {
      key: rng.below(key_count),
      name: names[rng.below(names.size)],
      at: minute(clock),
    })

    if rng.below(6) == 0 {
      feed.push(Event { key: rng.below(key_count), name: "other", at: wild_date })
    }
  }

  expect_agreement_throughout(Rules { steps, allowance: rng.below(12) * 1m }, feed)
}

test "a funnel agrees with the model on every feed of five events for one key" {
  steps: List<Text> = each(["a", "b", "a"], ["a", "a", "b"])
  names = ["a", "b", "quit"]
  for number in 0..6.pow(5) {
    var feed = List<Event>(), clock = 0, digits = number
    for _ in 0..5 {
      clock += digits % 2
      feed.push(Event { key: 0, name: names[digits % 6 / 2], at: minute(clock) })
      digits /= 6
    }

    expect_agreement_throughout(Rules { steps, allowance: 2m }, feed)
  }
}

// A key enters when it first does the first step.
fn model_list(rules: Rules, log: [Event], now: Moment) -> List<ListedKey<Int>> {
  var keys = List<ListedKey<Int>>()
  for entry in log {
    if entry.name != rules.steps[0] or keys.any(listed => listed.key == entry.key) { continue }

    events = log.filter(event => event.key == entry.key)
    standing = model_standing(rules, events, now) else panic("the key has started")
    keys.push(ListedKey { key: entry.key, entered: entry.at, segment: entry.segment, standing })
  }

  keys
}

// Walks from the origin, a period at a time, to the one that holds `at`.
fn model_beginning(at: Moment, length: Duration, origin: Moment) -> Moment {
  var beginning = origin
  while at < beginning { beginning -= length }
  while at >= beginning + length { beginning += length }

  beginning
}

// Looks for the listed period that holds `at`. A time that's before them all is shown at the first
// Moment.
fn model_listed_beginning(at: Moment, beginnings: [Moment]) -> Moment {
  for position, beginning in beginnings {
    has_ended = beginnings.get(position + 1) is some(next) and at >= next
    if at >= beginning and not has_ended { return beginning }
  }

  first_moment
}

fn is_in_state(standing: Standing, kind: StateKind) -> Bool {
  match kind {
    :finished => standing.state is :finished(_)
    :pending => standing.state is :pending(_)
    :expired => standing.state is :expired
    :canceled => standing.state is :canceled
  }
}

// A question about a funnel that has had a random feed, and the keys that the model selects for it.
data Question {
  subject: Funnel<Int>,
  rules: Rules,
  now: Moment,
  selection: Selection,
  keys: List<ListedKey<Int>>,
}

const segments: List<Text> = ["web", "", "app", "App", "apps"]

// Its events are in time order, from twenty minutes before the epoch.
fn random_feed(edit rng: random.Rng) -> List<Event> {
  names = ["a", "b", "c", "a", "b", "c", "other", "quit"]
  var feed = List<Event>(), clock = minute(-20)
  for _ in 0..120 {
    if rng.below(3) == 0 { clock += 1m }
    feed.push(Event {
      key: rng.below(15),
      name: names[rng.below(names.size)],
      at: clock,
      segment: segments[rng.below(segments.size)],
    })
  }

  feed
}

// Ten questions about one funnel.
fn random_questions(edit rng: random.Rng) -> List<Question> {
  steps = List.filled_by(1 + rng.below(3), _ => Text(["a", "b", "c"][rng.below(3)]))
  rules = Rules { steps, allowance: rng.below(30) * 1m }
  feed = random_feed(edit rng)
  var subject = Funnel<Int>.new(rules.steps, rules.allowance, cancels)
  for event in feed {
    subject.record(event.key, event.name, event.at, event.segment)
  }

  List.filled_by(10, _ => {
    now = feed[feed.size - 1].at + rng.below(20) * 1m
    start = minute(rng.below(30) - 25)
    from = if rng.below(2) == 0 { start } else { none }
    before = if rng.below(2) == 0 { start + rng.below(30) * 1m } else { none }
    segment = segments.get(rng.below(2 * segments.size))

    var keys = model_list(rules, feed, now)
    if from is some(time) { keys.retain(key => key.entered >= time) }
    if before is some(time) { keys.retain(key => key.entered < time) }
    if segment is some(name) { keys.retain(key => key.segment == name) }
    Question { subject, rules, now, selection: Selection(from, before, segment), keys }
  })
}

// The parts have to be those of the model's `groups`, in the order of their labels.
fn expect_parts<Label: Key + Copy + Owned + Ordered>(
  parts: [(Label, Report)],
  rules: Rules,
  groups: Map<Label, List<ListedKey<Int>>>,
) {
  expect parts.map(part => part.0) == groups.keys().sorted()
  for (label, report) in parts {
    expect_report(report, rules, groups[label].map(key => key.standing))
  }
}

test "a selection's report agrees with the model" (seed: u32) {
  var rng = random.new(seed)
  for Question { subject, rules, now, selection, keys } in random_questions(edit rng) {
    expect_report(subject.report(now, selection), rules, keys.map(key => key.standing))
  }
}

test "a breakdown by segment agrees with the model" (seed: u32) {
  var rng = random.new(seed)
  for Question { subject, rules, now, selection, keys } in random_questions(edit rng) {
    parts = subject.by_segment(now, selection)
    groups = keys.group_by(key => key.segment)
    expect_parts(parts.map(part => (part.segment, part.report)), rules, groups)
  }
}

test "a breakdown by period agrees with the model" (seed: u32) {
  var rng = random.new(seed)
  for Question { subject, rules, now, selection, keys } in random_questions(edit rng) {
    (length, origin) = ((1 + rng.below(12)) * 1m, minute(rng.below(200) - 100))
    parts = subject.by_period(now, length, origin, selection)
    groups = keys.group_by(key => model_beginning(key.entered, length, origin))
    expect_parts(parts.map(part => (part.beginning, part.report)), rules, groups)
  }
}

test "a breakdown by listed beginnings agrees with the model" (seed: u32) {
  var rng = random.new(seed)
  for Question { subject, rules, now, selection, keys } in random_questions(edit rng) {
    var beginnings: List<Moment> = [minute(rng.below(40) - 35)]
    for previous in 0..rng.below(10) {
      beginnings.push(beginnings[previous] + (1 + rng.below(8)) * 1m)
    }

    parts = subject.by_beginnings(now, beginnings, selection)
    groups = keys.group_by(key => model_listed_beginning(key.entered, beginnings))
    expect_parts(parts.map(part => (part.beginning, part.report)), rules, groups)
  }
}

test "a list agrees with the model, whole or narrowed" (seed: u32) {
  var rng = random.new(seed)
  for Question { subject, now, selection, keys, .. } in random_questions(edit rng) {
    expect subject.list(now, selection) == keys

    reached = if rng.below(2) == 0 { rng.below(5) } else { none }
    state = StateKind.all.get(rng.below(6))
    var narrowed = copy keys
    if reached is some(count) { narrowed.retain(key => key.standing.reached == count) }
    if state is some(kind) { narrowed.retain(key => is_in_state(key.standing, kind)) }
    expect subject.list(now, selection, reached, state) == narrowed
  }
}
