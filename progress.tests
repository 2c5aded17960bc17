import ./helpers { minute }

fn checkout() -> Plan { Plan(["cart", "pay", "deliver"], 10m, ["quit"]) }

// Where a key stands at minute `now`, after a story such as "cart@0 pay@5".
fn after(story: Str, now: Int, plan: Plan = checkout()) -> (Int, State) {
  var progress = Progress()
  for word in story.words() {
    (event, at) = word.cut('@')
    progress.record(plan, event, minute(at?.to_int() else panic("{word} has no time")))
  }

  standing = progress.standing(plan, minute(now))
  (standing.reached, standing.state)
}

test "the steps count only in their order" {
  expect after("cart@0 pay@2 deliver@7", 7) == (3, :finished(7m))
  expect after("cart@0 deliver@1 pay@2", 2) == (2, :pending(minute(10)))
  expect after("cart@0 pay@1 pay@2 browse@3", 3) == (2, :pending(minute(10)))
}

test "events at the same time count in the order that they came" {
  expect after("cart@0 pay@0 deliver@0", 0) == (3, :finished(0s))
  expect after("cart@0 deliver@0 pay@0", 0) == (2, :pending(minute(10)))
}

test "the allowance runs from the first step, and includes the deadline" {
  expect after("cart@0 pay@9 deliver@10", 10) == (3, :finished(10m))
  expect after("cart@0 pay@9 deliver@11", 11) == (2, :expired)
  expect after("cart@0", 10) == (1, :pending(minute(10)))
  expect after("cart@0", 11) == (1, :expired)
}

test "a later start can succeed after an earlier one has expired" {
  expect after("cart@0 pay@1 cart@20", 20) == (2, :pending(minute(30)))
  expect after("cart@0 pay@1 cart@20 pay@21 deliver@23", 23) == (3, :finished(3m))
}

test "a later start doesn't inherit an earlier one's steps" {
  expect after("cart@0 pay@1 cart@8 deliver@12", 12) == (2, :pending(minute(18)))
}

test "a later start doesn't spoil an earlier one that's further on" {
  expect after("cart@0 pay@1 cart@8 deliver@9", 9) == (3, :finished(9m))
}

test "a finisher is timed from the latest start that got there, and only once" {
  expect after("cart@0 pay@1 cart@4 pay@5 deliver@6", 6) == (3, :finished(2m))
  expect after("cart@0 pay@1 deliver@6 quit@7 cart@8 pay@8 deliver@9", 99) == (3, :finished(6m))
}

test "a cancel ends every attempt, and the steps that were reached still count" {
  expect after("cart@0 pay@1 cart@2 quit@3 pay@4 deliver@5", 5) == (2, :canceled)
  expect after("cart@0 quit@10", 99) == (1, :canceled)
}

test "a key can start again after a cancel" {
  expect after("cart@0 pay@1 quit@2 cart@3 deliver@4", 4) == (2, :pending(minute(13)))
  expect after("cart@0 quit@1 cart@2", 13) == (1, :expired)
  expect after("cart@0 quit@1 cart@2 pay@3 deliver@4", 4) == (3, :finished(2m))
}

test "a cancel that comes too late leaves the key expired" {
  expect after("cart@0 quit@11", 11) == (1, :expired)
}

test "one event does one step, even if the next has the same name" {
  plan = Plan(["view", "view", "view"], 10m, [])
  expect after("view@0", 0, plan) == (1, :pending(minute(10)))
  expect after("view@0 view@8 view@12", 12, plan) == (2, :pending(minute(22)))
  expect after("view@0 view@8 view@12 view@13", 13, plan) == (3, :finished(5m))
}

test "a funnel of one step is finished at once" {
  expect after("cart@3", 3, Plan(["cart"], 0s, [])) == (1, :finished(0s))
}
