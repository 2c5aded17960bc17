// How far one key has got, and how an event moves it on.

import ./history {
  Event, ever_reached, finished_in, has_done, has_expired, has_time_left, has_time_until,
  newest_start, was_canceled,
}
import ./plan { Plan }

// Where a key stands. `reached` is the most steps that any one of its attempts has done, and its
// furthest attempt is the last to begin of those that did so many.
pub data Standing { reached: Size, state: State }

pub type State =
  | finished(Duration)  // It did every step, and took this long.
  | pending(Moment)     // Its newest attempt has time up to and including this deadline.
  | expired             // It's lost, and its furthest attempt ran out of time.
  | canceled            // It's lost, and its furthest attempt was canceled with time left.

// A State without its time, to narrow a list by.
pub type StateKind = finished | pending | expired | canceled

pub fn State.kind(self) -> StateKind {
  claim (result is :finished) == (self is :finished(_))
    and (result is :pending) == (self is :pending(_))
  claim (result is :expired) == (self is :expired)

  match self {
    :finished(_) => :finished
    :pending(_) => :pending
    :expired => :expired
    :canceled => :canceled
  }
}

// Whether the key has done exactly `reached` steps and is in `state`. None matches anything.
pub fn Standing.matches(self, reached: Int?, state: StateKind?) -> Bool {
  claim result
    == ((if reached is some(steps) { @reached == steps })
      and (if state is some(kind) { @state.kind() == kind }))

  (reached is none or reached == @reached) and (state is none or state == @state.kind())
}

// How long the key took, if it has finished.
pub fn Standing.took(self) -> Duration? {
  if @state is :finished(took) { took } else { none }
}

// Whether a key could stand like this in a funnel of `step_count` steps.
pub spec fn Standing.fits(self, step_count: Int) -> Bool {
  1 <= @reached <= step_count and (@state is :finished(_)) == (@reached == step_count)
}

// Whether this is what all of a key's `events` say of it at `now`.
pub spec fn is_true_of(standing: Standing, plan: Plan, events: [Event], now: Moment) -> Bool {
  standing.fits(plan.steps.size)
    and (every step in 0..plan.steps.size {
      (step < standing.reached) == ever_reached(plan, events, step)
    })
    and (standing.state is :pending(_)) == has_time_left(plan, events, now)
    and (standing.state is :finished(_)) == ever_reached(plan, events, plan.steps.size - 1)
    and match standing.state {
      :finished(took) => finished_in(plan, events, took)
      :pending(deadline) => newest_start(plan, events) is some(start)
        and deadline == start + plan.allowance
        and has_time_until(plan, events, now, deadline)
      // The reason for a loss is about the step that the key is shown at.
      :expired => has_expired(plan, events, standing.reached - 1, now)
        and not was_canceled(plan, events, standing.reached - 1)
      :canceled => was_canceled(plan, events, standing.reached - 1)
        and not has_expired(plan, events, standing.reached - 1, now)
    }
}

// Every first step begins an attempt, but there's no need to remember them all. Of the attempts
// that have done a step, the one that began last has the most time left, and so can do whatever the
// others could.
pub type Progress {
  // For each step, the latest start that has reached it. A cancel or a finish empties the list.
  starts: List<Moment> = [],
  // This outlasts the attempt that earned it.
  pub readonly reached: Size = 0,
  // Whether a cancel came while the furthest attempt had time.
  is_furthest_canceled: Bool = false,
  took: Duration? = none,
  // The key's events, for the claims to speak of. They aren't there at run time.
  pub readonly events: ProofOnly<List<Event>> = proof_only([]),
}

// Whether this could be a key's progress through `plan`, with no event after `now`.
pub spec fn Progress.fits(self, plan: Plan, now: Moment) -> Bool {
  @starts.size <= @reached <= plan.steps.size
    and @starts.size < plan.steps.size
    and (@took is not none) == (@reached == plan.steps.size)
    and is_newest_first(@starts, now)
}

// Whether this has all that still matters of the key's events.
pub spec fn Progress.is_current(self, plan: Plan) -> Bool {
  opaque

  (every step in 0..plan.steps.size { (step < @reached) == ever_reached(plan, @events, step) })
    and if @took is some(took) {
      finished_in(plan, @events, took)
    } else {
      are_best_starts(@starts, plan, @events)
        and (if @starts.first() is some(start) { start == newest_start(plan, @events) })
        and if @starts.size == @reached {
          not @is_furthest_canceled
        } else {
          @is_furthest_canceled == was_canceled(plan, @events, @reached - 1)
            and every later: Moment {
              @is_furthest_canceled != has_expired(plan, @events, @reached - 1, later)
            }
        }
    }
}

// Each start that's kept is real, and none that was dropped is better.
spec fn are_best_starts(starts: [Moment], plan: Plan, events: [Event]) -> Bool {
  (every step, start in starts { has_done(plan, events, start, step) })
    and every step in 0..plan.steps.size {
      every start: Moment {
        if has_done(plan, events, start, step) { step < starts.size and start <= starts[step] }
      }
    }
}

spec fn is_newest_first(starts: [Moment], now: Moment) -> Bool {
  every step, start in starts {
    start <= now and every earlier in 0..step { start <= starts[earlier] }
  }
}

// The progress of a key that hasn't started.
pub fn Progress.new() -> Progress {
  claim every plan: Plan { result.is_current(plan) }

  Progress {}
}

// Applies one of the key's events, which have to come in time order.
pub fn Progress.record(edit self, plan: Plan, event: Str, at: Moment) {
  claim if (old self).fits(plan, at) and (old self).is_current(plan) {
    @fits(plan, at) and @is_current(plan)
  }

  claim @events == old @events + [Event { name: event, at }]
  claim @reached >= old @reached
  claim if (old self).fits(plan, at) and event == plan.steps[0] { @reached >= 1 }

  // Nothing else changes, and `fits` limits the starts. These are all the fields there are, so the
  // prover calls this claim empty. It's here to refuse a new field that grows with the events.
  claim identical(self, Progress {
    ..old self,
    starts: @starts,
    reached: @reached,
    is_furthest_canceled: @is_furthest_canceled,
    took: @took,
    events: @events,
  })

  @events = proof_only(@events + [Event { name: event, at }])
  if @took is not none { return }

  if plan.cancels.has(event) {
    // If a cancel or its deadline has already ended the furthest attempt, that reason stands.
    if @starts.get(@reached - 1) is some(furthest) and plan.has_time(furthest, at) {
      @is_furthest_canceled = true
    }

    @starts.clear()
    return
  }

  advance(edit @starts, plan, event, at)

  // An attempt that gets as far as a canceled one began later, so it's now the furthest.
  if @starts.size >= @reached {
    @reached = @starts.size
    @is_furthest_canceled = false
  }

  if @starts.size == plan.steps.size {
    @took = at - @starts[@starts.size - 1]
    @starts = []
  }
}

// Hands each start that has time left on to its next step, if the event is that step.
fn advance(edit starts: List<Moment>, plan: Plan, event: Str, at: Moment) {
  claim starts.size == old starts.size + Int(moves(old starts, old starts.size, plan, event, at))
  claim every step, start in starts { start == start_after(old starts, step, plan, event, at) }

  // Going backward keeps one event from doing two steps in a row that have the same name.
  for step, name in reverse plan.steps.first_items(starts.size + 1) {
    invariant starts.size
      == old starts.size
        + Int(step <= old starts.size and moves(old starts, old starts.size, plan, event, at))
    invariant every i, kept in starts {
      kept == if i < step { (old starts)[i] } else { start_after(old starts, i, plan, event, at) }
    }

    if name != event { continue }

    start = if step == 0 { at } else { starts[step - 1] }
    if not plan.has_time(start, at) { continue }

    if step == starts.size { starts.push(start) } else { starts[step] = start }
  }
}

// Whether the event brings an attempt to `step`.
spec fn moves(starts: [Moment], step: Int, plan: Plan, event: Str, at: Moment) -> Bool {
  0 <= step <= starts.size
    and step < plan.steps.size
    and plan.steps[step] == event
    and (step == 0 or at - starts[step - 1] <= plan.allowance)
}

spec fn start_after(starts: [Moment], step: Int, plan: Plan, event: Str, at: Moment) -> Moment? {
  if not moves(starts, step, plan, event, at) { return starts.get(step) }
  if step == 0 { at } else { starts[step - 1] }
}

pub fn Progress.standing(self, plan: Plan, now: Moment) -> Standing {
  claim if @reached >= 1 and @fits(plan, now) and @is_current(plan) {
    is_true_of(result, plan, @events, now)
  }

  Standing { reached: @reached, state: @state(plan, now) }
}

fn Progress.state(self, plan: Plan, now: Moment) -> State {
  if @took is some(took) { return :finished(took) }

  // The first step's start is the newest, so it's the last to run out of time.
  if @starts.first() is some(newest) and plan.has_time(newest, now) {
    return :pending(newest + plan.allowance)
  }

  if @is_furthest_canceled { :canceled } else { :expired }
}
