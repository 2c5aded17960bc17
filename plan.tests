expect Plan([], 1h, []) fails :no_steps
expect Plan(["cart"], -1us, []) fails :negative_allowance
expect Plan(["cart", "pay"], 1h, ["quit", "pay"]) fails :step_cancels("pay")

test "a step may be repeated, and the allowance may be zero" {
  plan = Plan(["view", "view"], 0s, [])
  expect plan.steps == ["view", "view"] and plan.allowance == 0s
}

test "an attempt has time up to and including its deadline" {
  plan = Plan(["cart", "pay"], 1h, [])
  start = Moment.from_seconds(each(-7200, 0, 1_800_000_000))
  expect plan.has_time(start, start + 1h)
  expect not plan.has_time(start, start + 1h + 1us)
}

test "a refusal says what's wrong" {
  expect "{InvalidPlan.no_steps}" == "a funnel needs at least one step"
  expect "{InvalidPlan.negative_allowance}" == "a funnel's allowance can't be negative"
  expect "{InvalidPlan.step_cancels("pay")}" == "\"pay\" can't both be a step and cancel an attempt"
}
