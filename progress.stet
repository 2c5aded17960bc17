// How far one key has got, and how an event moves it on.

import ./plan { Plan }

// Where a key stands. `reached` is the most steps that any one of its attempts has done.
pub data Standing { reached: Size, state: State }

pub type State =
  | finished(Duration)  // It did every step, and took this long.
  | pending(Moment)     // Its newest attempt has time up to and including this deadline.
  | expired             // It's lost, because its newest attempt ran out of time.
  | canceled            // It's lost, because its newest attempt was canceled with time left.

// How long the key took, if it has finished.
pub fn Standing.took(self) -> Duration? {
  if @state is :finished(took) { took } else { none }
}

// Every first step begins an attempt, but there's no need to remember them all. Of the attempts
// that have done a step, the one that began last has the most time left, and so can do whatever the
// others could.
pub type Progress {
  // For each step, the latest start that has reached it. A cancel or a finish empties the list.
  starts: List<Moment> = [],
  // This outlasts the attempt that earned it.
  reached: Size = 0,
  took: Duration? = none,
}

// The progress of a key that hasn't started.
pub fn Progress.new() -> Progress { Progress {} }

// Applies one of the key's events, which have to come in time order.
pub fn Progress.record(edit self, plan: Plan, event: Str, at: Moment) {
  if @took is not none { return }

  if plan.cancels.has(event) {
    // A key that had already run out of time stays expired.
    if @has_time(plan, at) { @starts.clear() }
    return
  }

  advance(edit @starts, plan, event, at)
  @reached = max(@reached, @starts.size)

  if @starts.size == plan.steps.size {
    @took = at - @starts[@starts.size - 1]
    @starts = []
  }
}

// Hands each start that has time left on to its next step, if the event is that step.
fn advance(edit starts: List<Moment>, plan: Plan, event: Str, at: Moment) {
  // Going backward keeps one event from doing two steps in a row that have the same name.
  for step in reverse 0..starts.size + 1 {
    if plan.steps[step] != event { continue }

    start = if step == 0 { at } else { starts[step - 1] }
    if not plan.has_time(start, at) { continue }

    if step == starts.size { starts.push(start) } else { starts[step] = start }
  }
}

// The first step's start is the newest, so it's the last to run out of time.
fn Progress.has_time(self, plan: Plan, now: Moment) -> Bool {
  @starts.first() is some(start) and plan.has_time(start, now)
}

pub fn Progress.standing(self, plan: Plan, now: Moment) -> Standing {
  Standing { reached: @reached, state: @state(plan, now) }
}

fn Progress.state(self, plan: Plan, now: Moment) -> State {
  if @took is some(took) { return :finished(took) }

  newest = @starts.first() else return :canceled
  if plan.has_time(newest, now) { :pending(newest + plan.allowance) } else { :expired }
}
