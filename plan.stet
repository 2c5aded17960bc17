// What a funnel measures: its steps, its time allowance and the events that cancel an attempt.

pub type Plan {
  pub readonly steps: List<Text>,
  pub readonly allowance: Duration,
  pub readonly cancels: List<Text>,
  // The steps and the cancels together, so that a long plan isn't searched for each event.
  names: Set<Text>,
} where steps.size > 0 and allowance >= 0s
  claim every step in @steps { not @cancels.has(step) }
  claim every name: Text { @names.has(name) == (@steps.has(name) or @cancels.has(name)) }

pub type InvalidPlan = no_steps | negative_allowance | step_cancels(Text)

pub InvalidPlan is Shown {
  fn text(self) -> Text {
    match self {
      :no_steps => "a funnel needs at least one step"
      :negative_allowance => "a funnel's allowance can't be negative"
      :step_cancels(event) => "\"{event}\" can't both be a step and cancel an attempt"
    }
  }
}

pub fn Plan.new(take steps: List<Text>, allowance: Duration, take cancels: List<Text>) -> Plan {
  claim fails
    == (old steps.is_empty() or allowance < 0s or (old steps).any(step => (old cancels).has(step)))
  claim if succeeds {
    result.steps == old steps and result.allowance == allowance and result.cancels == old cancels
  }

  if steps.is_empty() { fail InvalidPlan.no_steps }
  if allowance < 0s { fail InvalidPlan.negative_allowance }

  // There would be no telling whether such an event moves an attempt on or ends it.
  if steps.first_where(step => cancels.has(step)) is some(step) {
    fail InvalidPlan.step_cancels(step)
  }

  var names = Set.of(steps)
  names.extend(cancels)
  Plan { steps, allowance, cancels, names }
}

// Whether `event` is neither a step nor a cancel.
pub fn Plan.ignores(self, event: Str) -> Bool { not @names.has(event) }

// Whether an attempt that began at `start` can still take a step at `now`. It subtracts because the
// time between two Moments is always exact, while `start + allowance` may be clamped.
pub fn Plan.has_time(self, start: Moment, now: Moment) -> Bool { now - start <= @allowance }
