// A wording of each rule that's proved about `by_period`, for you to copy. Each has a function of
// its own, so it's proved alone, and with no proof steps. test/every_claim.sh releases this program
// in a project that has added the package, where it's imported as acme/funnel.

must not panic

import funnel { Funnel, ListedKey, PeriodReport, Report, Selection }

// slow/every_key.sh replaces these two lines, to try the other types of key.
type OrderId = Int
const an_order: OrderId = 1

type Orders = Funnel<OrderId>
data Question { now: Moment, length: Duration, origin: Moment, selection: Selection }

spec fn finishers(report: Report, took: Duration) -> Int {
  if report.finish_times is some(times) { times.sorted.count_of(took) } else { 0 }
}

// Whether the key entered in the part's period.
spec fn is_in(key: ListedKey<OrderId>, part: PeriodReport, asked: Question) -> Bool {
  if asked.length <= 0s { return false }

  into_period = (key.entered - asked.origin).micros().floor_mod(asked.length.micros()) * 1us
  part.beginning == key.entered - into_period
}

// It never panics, and is only refused for a stated reason.

fn never_panics(orders: Orders, asked: Question) -> List<PeriodReport> {
  claim never panics

  orders.by_period(asked.now, asked.length, asked.origin, asked.selection)
}

fn refusals(orders: Orders, asked: Question) -> List<PeriodReport> {
  claim fails == ((orders.latest is some(latest) and asked.now < latest) or asked.length <= 0s)

  orders.by_period(asked.now, asked.length, asked.origin, asked.selection)
}

// Each part keeps the rules of a report.

fn has_the_steps(orders: Orders, asked: Question) -> List<PeriodReport> {
  claim if succeeds {
    every part in result {
      steps = part.report.steps
      whole = orders.report(asked.now, asked.selection)
      steps.size == whole.steps.size and every i, step in steps { step.name == whole.steps[i].name }
    }
  }

  orders.by_period(asked.now, asked.length, asked.origin, asked.selection)
}

fn counts_never_rise(orders: Orders, asked: Question) -> List<PeriodReport> {
  claim if succeeds {
    every part in result {
      steps = part.report.steps
      every i in 1..steps.size { steps[i].reached <= steps[i - 1].reached }
    }
  }

  orders.by_period(asked.now, asked.length, asked.origin, asked.selection)
}

fn nobody_goes_missing(orders: Orders, asked: Question) -> List<PeriodReport> {
  claim if succeeds {
    every part in result {
      steps = part.report.steps
      every i in 1..steps.size {
        steps[i - 1].reached == steps[i].reached + steps[i - 1].pending + steps[i - 1].lost()
      }
    }
  }

  orders.by_period(asked.now, asked.length, asked.origin, asked.selection)
}

fn nobody_stalls_at_the_end(orders: Orders, asked: Question) -> List<PeriodReport> {
  claim if succeeds {
    every part in result {
      steps = part.report.steps
      steps.last() is some(last) and last.pending == 0 and last.lost() == 0
    }
  }

  orders.by_period(asked.now, asked.length, asked.origin, asked.selection)
}

fn times_each_finisher(orders: Orders, asked: Question) -> List<PeriodReport> {
  claim if succeeds {
    every part in result {
      steps = part.report.steps
      steps.last() is some(last)
        and if part.report.finish_times is some(times) {
          times.sorted.size == last.reached and last.reached > 0
        } else {
          last.reached == 0
        }
    }
  }

  orders.by_period(asked.now, asked.length, asked.origin, asked.selection)
}

fn times_are_in_order(orders: Orders, asked: Question) -> List<PeriodReport> {
  claim if succeeds {
    every part in result {
      if part.report.finish_times is some(times) {
        times.fastest() <= times.median() <= times.slowest()
          and every i in 1..times.sorted.size { times.sorted[i - 1] <= times.sorted[i] }
      }
    }
  }

  orders.by_period(asked.now, asked.length, asked.origin, asked.selection)
}

// The parts are in order, and none is empty.

fn parts_are_in_order(orders: Orders, asked: Question) -> List<PeriodReport> {
  claim if succeeds {
    every i in 1..result.size { result[i - 1].beginning < result[i].beginning }
  }

  orders.by_period(asked.now, asked.length, asked.origin, asked.selection)
}

fn no_part_is_empty(orders: Orders, asked: Question) -> List<PeriodReport> {
  claim if succeeds {
    every part in result { part.report.steps[0].reached > 0 }
  }

  orders.by_period(asked.now, asked.length, asked.origin, asked.selection)
}

// Each selected key is in its own part, and no other.

fn every_key_has_a_part(orders: Orders, asked: Question) -> List<PeriodReport> {
  claim if succeeds {
    every key in orders.list(asked.now, asked.selection) {
      any part in result { is_in(key, part, asked) }
    }
  }

  orders.by_period(asked.now, asked.length, asked.origin, asked.selection)
}

fn counts_its_keys(orders: Orders, asked: Question) -> List<PeriodReport> {
  claim if succeeds {
    every part in result {
      part.report.steps[0].reached
        == orders.list(asked.now, asked.selection).count(key => is_in(key, part, asked))
    }
  }

  orders.by_period(asked.now, asked.length, asked.origin, asked.selection)
}

fn counts_its_reached(orders: Orders, asked: Question) -> List<PeriodReport> {
  claim if succeeds {
    every part in result {
      every i, step in part.report.steps {
        step.reached == orders.list(asked.now, asked.selection)
          .count(key => is_in(key, part, asked) and key.standing.reached > i)
      }
    }
  }

  orders.by_period(asked.now, asked.length, asked.origin, asked.selection)
}

fn counts_its_pending(orders: Orders, asked: Question) -> List<PeriodReport> {
  claim if succeeds {
    every part in result {
      every i, step in part.report.steps {
        step.pending == orders.list(asked.now, asked.selection).count(
          key => is_in(key, part, asked)
            and key.standing.reached == i + 1
            and key.standing.state is :pending(_)
        )
      }
    }
  }

  orders.by_period(asked.now, asked.length, asked.origin, asked.selection)
}

fn counts_its_expired(orders: Orders, asked: Question) -> List<PeriodReport> {
  claim if succeeds {
    every part in result {
      every i, step in part.report.steps {
        step.expired == orders.list(asked.now, asked.selection).count(
          key => is_in(key, part, asked)
            and key.standing.reached == i + 1
            and key.standing.state is :expired
        )
      }
    }
  }

  orders.by_period(asked.now, asked.length, asked.origin, asked.selection)
}

fn counts_its_canceled(orders: Orders, asked: Question) -> List<PeriodReport> {
  claim if succeeds {
    every part in result {
      every i, step in part.report.steps {
        step.canceled == orders.list(asked.now, asked.selection).count(
          key => is_in(key, part, asked)
            and key.standing.reached == i + 1
            and key.standing.state is :canceled
        )
      }
    }
  }

  orders.by_period(asked.now, asked.length, asked.origin, asked.selection)
}

fn times_its_finishers(orders: Orders, asked: Question) -> List<PeriodReport> {
  claim if succeeds {
    every part in result {
      every took: Duration {
        finishers(part.report, took) == orders.list(asked.now, asked.selection)
          .count(key => is_in(key, part, asked) and key.standing.state == :finished(took))
      }
    }
  }

  orders.by_period(asked.now, asked.length, asked.origin, asked.selection)
}

// Together they have the counts and finish times of the selection's report.

fn reached_adds_up(orders: Orders, asked: Question) -> List<PeriodReport> {
  claim if succeeds {
    every i, total in orders.report(asked.now, asked.selection).steps {
      total.reached == result.sum(part => part.report.steps[i].reached)
    }
  }

  orders.by_period(asked.now, asked.length, asked.origin, asked.selection)
}

fn pending_adds_up(orders: Orders, asked: Question) -> List<PeriodReport> {
  claim if succeeds {
    every i, total in orders.report(asked.now, asked.selection).steps {
      total.pending == result.sum(part => part.report.steps[i].pending)
    }
  }

  orders.by_period(asked.now, asked.length, asked.origin, asked.selection)
}

fn expired_adds_up(orders: Orders, asked: Question) -> List<PeriodReport> {
  claim if succeeds {
    every i, total in orders.report(asked.now, asked.selection).steps {
      total.expired == result.sum(part => part.report.steps[i].expired)
    }
  }

  orders.by_period(asked.now, asked.length, asked.origin, asked.selection)
}

fn canceled_adds_up(orders: Orders, asked: Question) -> List<PeriodReport> {
  claim if succeeds {
    every i, total in orders.report(asked.now, asked.selection).steps {
      total.canceled == result.sum(part => part.report.steps[i].canceled)
    }
  }

  orders.by_period(asked.now, asked.length, asked.origin, asked.selection)
}

fn times_add_up(orders: Orders, asked: Question) -> List<PeriodReport> {
  claim if succeeds {
    every took: Duration {
      finishers(orders.report(asked.now, asked.selection), took)
        == result.sum(part => finishers(part.report, took))
    }
  }

  orders.by_period(asked.now, asked.length, asked.origin, asked.selection)
}

fn main() {
  var orders = Orders.new(["cart", "payment"], 1h)
  now = Moment.epoch()
  orders.record(an_order, "cart", now)

  // The program declares two steps, so it can read the second with no test of its own.
  asked = Question { now, length: 1h, origin: now, selection: Selection.all() }
  for part in orders.by_period(asked.now, asked.length, asked.origin, asked.selection) {
    Console.print(part.report.steps[1].name)
  }
}
