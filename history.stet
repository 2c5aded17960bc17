// What it means to get through a funnel, in terms of all of a key's events. The package keeps no
// such history. Its claims use these definitions to say that the few timestamps do just as well.

import ./plan { Plan }

pub spec data Event { name: Text, at: Moment }

// Whether an attempt that began at `start` has done every step up to and including `step`, each by
// an event of its own, in order and within the allowance, and hasn't been canceled since.
pub spec fn has_done(plan: Plan, events: [Event], start: Moment, step: Int) -> Bool {
  last = events.last() else return false
  before = events[..events.size - 1]
  if plan.cancels.has(last.name) { return false }
  if has_done(plan, before, start, step) { return true }
  if plan.steps.get(step) != last.name { return false }
  if step == 0 { return last.at == start }

  last.at - start <= plan.allowance and has_done(plan, before, start, step - 1)
}

// Whether any attempt ever got as far as `step`, whatever became of it afterward.
pub spec fn ever_reached(plan: Plan, events: [Event], step: Int) -> Bool {
  if events.size == 0 { return false }

  ever_reached(plan, events[..events.size - 1], step)
    or any start: Moment { has_done(plan, events, start, step) }
}

// Whether a key that hasn't finished has an attempt that's neither canceled nor expired at `now`.
pub spec fn has_time_left(plan: Plan, events: [Event], now: Moment) -> Bool {
  not ever_reached(plan, events, plan.steps.size - 1) and any start: Moment {
    has_done(plan, events, start, 0) and now - start <= plan.allowance
  }
}

// When the key's newest attempt began, if it has had one.
pub spec fn newest_start(plan: Plan, events: [Event]) -> Moment? {
  last = events.last() else return none
  if last.name == plan.steps[0] { last.at } else { newest_start(plan, events[..events.size - 1]) }
}

// Whether, of the attempts that did `step`, the one that began last was canceled with time left.
pub spec fn was_canceled(plan: Plan, events: [Event], step: Int) -> Bool {
  last = events.last() else return false
  before = events[..events.size - 1]

  // A cancel ends every attempt, so one that's had none began after all those that have.
  if any start: Moment { has_done(plan, events, start, step) } { return false }
  if was_canceled(plan, before, step) { return true }

  plan.cancels.has(last.name) and any start: Moment {
    has_done(plan, before, start, step) and last.at - start <= plan.allowance
  }
}

// Whether, of the attempts that did `step`, the one that began last ran out of time before `now`,
// and before any cancel ended it.
pub spec fn has_expired(plan: Plan, events: [Event], step: Int, now: Moment) -> Bool {
  last = events.last() else return false
  if not any start: Moment { has_done(plan, events, start, step) } {
    return has_expired(plan, events[..events.size - 1], step, last.at)
  }

  every start: Moment {
    if has_done(plan, events, start, step) { now - start > plan.allowance }
  }
}

// Whether a key that does nothing more has time left up to and including `deadline`, and no longer.
pub spec fn has_time_until(plan: Plan, events: [Event], now: Moment, deadline: Moment) -> Bool {
  now <= deadline and every later: Moment {
    if now <= later { has_time_left(plan, events, later) == (later <= deadline) }
  }
}

// Whether `took` is the time to a key's first finish, from the latest start that led to it.
pub spec fn finished_in(plan: Plan, events: [Event], took: Duration) -> Bool {
  last = events.last() else return false
  before = events[..events.size - 1]
  goal = plan.steps.size - 1
  if ever_reached(plan, before, goal) { return finished_in(plan, before, took) }

  (any start: Moment {
    has_done(plan, events, start, goal) and last.at - start == took
  })
    and every start: Moment {
      if has_done(plan, events, start, goal) { last.at - start >= took }
    }
}
