// Adds up where the keys stand.

import ./finish_times { FinishTimes, are_times_of }
import ./progress { Standing }

// `pending`, `expired` and `canceled` count the keys for which this is the furthest step. Together
// with the next step's `reached`, they make up this one's. At the last step they're all 0.
pub data StepCount {
  name: Text,
  reached: Size = 0,
  pending: Size = 0,
  expired: Size = 0,
  canceled: Size = 0,
}

// How many keys dropped out after this step.
pub fn StepCount.lost(self) -> Int { @expired + @canceled }

// How a funnel stood at one time, with a count for each of its steps, in order. `finish_times` is
// none until somebody has finished.
pub data Report { steps: List<StepCount>, finish_times: FinishTimes? }

// No step's count exceeds the one before it, and nobody goes missing.
pub spec fn Report.adds_up(self) -> Bool {
  (every step in 1..@steps.size { @steps[step].reached <= @steps[step - 1].reached })
    and @misses_nobody()
}

// Each key at a step reached the next, is pending or was lost. Nobody is pending or lost at the
// last.
spec fn Report.misses_nobody(self) -> Bool {
  // A user's proof that needs this still finds it, and one that sums the parts is far quicker.
  opaque

  (every step in 1..@steps.size {
    before = @steps[step - 1]
    before.reached == @steps[step].reached + before.pending + before.expired + before.canceled
      and before.reached == @steps[step].reached + before.pending + before.lost()
  }) and if @steps.last() is some(last) { last.pending == 0 and last.lost() == 0 }
}

// Whether `counts` has each of `standings` once for each step that it reached, and once for how it
// stands at the furthest of them.
pub spec fn are_counts_of(counts: [StepCount], standings: [Standing]) -> Bool {
  every step, count in counts {
    count.reached == standings.count(key => key.reached > step)
      and count.pending
        == standings.count(key => key.reached == step + 1 and key.state is :pending(_))
      and count.expired == standings.count(key => key.reached == step + 1 and key.state is :expired)
      and count.canceled
        == standings.count(key => key.reached == step + 1 and key.state is :canceled)
  }
}

// Whether the report has the time of each of `standings` that has finished, and no other.
pub spec fn Report.times_finishers(self, standings: [Standing]) -> Bool {
  durations = standings.filter_map(key => if key.state is :finished(took) { took } else { none })
  are_times_of(@finish_times, durations)
}

// Whether the report has as many times as there are keys at its last step.
pub spec fn Report.has_time_for_each_finisher(self) -> Bool {
  @steps.last() is some(last)
    and last.reached == if @finish_times is some(times) { times.sorted.size } else { 0 }
}

// Whether it has these steps, and keeps each rule that can be read from a report alone.
pub spec fn Report.keeps_rules(self, steps: [Text]) -> Bool {
  @steps.size == steps.size
    and (every step, count in @steps { count.name == steps[step] })
    and @adds_up()
    and @has_time_for_each_finisher()
}

// Whether this is the report on exactly `standings`. A user's proof only sees into an opaque
// definition as a last resort, so `Funnel.report` and `is_breakdown_of` repeat `keeps_rules` for
// it.
pub spec fn Report.is_report_of(self, steps: [Text], standings: [Standing]) -> Bool {
  opaque

  @keeps_rules(steps) and are_counts_of(@steps, standings) and @times_finishers(standings)
}

// Whether it keeps the rules and counts somebody, as each part of a breakdown does.
pub spec fn Report.can_be_part(self, steps: [Text]) -> Bool {
  @keeps_rules(steps) and @steps[0].reached > 0
}

// Whether the counts and finish times of `parts`, taken together, are exactly this report's.
pub spec fn Report.is_total_of(self, parts: [Report]) -> Bool {
  (every step, total in @steps {
    total.reached == parts.sum(part => part.steps.get(step)?.reached else 0)
      and total.pending == parts.sum(part => part.steps.get(step)?.pending else 0)
      and total.expired == parts.sum(part => part.steps.get(step)?.expired else 0)
      and total.canceled == parts.sum(part => part.steps.get(step)?.canceled else 0)
  })
    and every took: Duration {
      @finishers_in(took) == parts.sum(part => part.finishers_in(took))
    }
}

// How many finishers took exactly so long.
pub spec fn Report.finishers_in(self, took: Duration) -> Int {
  if @finish_times is some(times) { times.sorted.count_of(took) } else { 0 }
}

pub fn tally(steps: [Text], standings: [Standing]) -> Report {
  claim if steps.size > 0 and every standing in standings { standing.fits(steps.size) } {
    result.is_report_of(steps, standings)
  }

  var running = Tally(steps)
  for done, standing in standings {
    invariant running.is_of(steps, standings[..done])

    running.add(standing)
  }

  running.finish()
}

// A report in the making. It takes one key at a time, so they needn't all be held in a list.
pub type Tally {
  counts: List<StepCount>,
  durations: List<Duration> = [],
  // How many keys it has taken. No funnel has enough of them to overflow a count.
  pub readonly size: Size = 0,
  pub readonly steps: ProofOnly<List<Text>>,
  pub readonly standings: ProofOnly<List<Standing>> = proof_only([]),
} where counts.all(count => count.is_within(size))
  claim @counts.size == @steps.size and every step, count in @counts { count.name == @steps[step] }
  claim are_counts_of(@counts, @standings)
  claim @durations.size == @standings.count(key => key.state is :finished(_))
  claim @durations
    == @standings.filter_map(key => if key.state is :finished(took) { took } else { none })

pub spec fn Tally.is_of(self, steps: [Text], standings: [Standing]) -> Bool {
  @steps == steps and @standings == standings
}

pub fn Tally.new(steps: [Text]) -> Tally {
  claim result.size == 0
  claim result.is_of(steps, [])

  Tally { counts: steps.map(name => StepCount { name }), steps: proof_only(steps) }
}

pub fn Tally.add(edit self, standing: Standing) {
  require @size < Size.largest()

  claim @size == old @size + 1
  claim @is_of(old @steps, old @standings + [standing])

  count_key(edit @counts, standing)
  if standing.took() is some(took) { @durations.push(took) }
  @size += 1
  @standings = proof_only(@standings + [standing])
}

pub fn Tally.finish(take self) -> Report {
  spec all_fit = every standing in old @standings { standing.fits(old @steps.size) }

  claim if all_fit and old @steps.size > 0 { result.is_report_of(old @steps, old @standings) }

  // Without this step, the proof that each finisher has a time takes a long search.
  prove if all_fit {
    @durations.size == @standings.count(key => key.reached > @steps.size - 1)
  } by {
    count_same(@standings, key => key.state is :finished(_), key => key.reached > @steps.size - 1)
  }

  Report { steps: take @counts, finish_times: finish_times.summarize(take @durations) }
}

fn StepCount.is_within(self, limit: Int) -> Bool {
  @reached <= limit and @pending <= limit and @expired <= limit and @canceled <= limit
}

// Whether one more key can be counted.
fn StepCount.has_room(self) -> Bool { @is_within(Size.largest() - 1) }

fn count_key(edit counts: [StepCount], standing: Standing) {
  require counts.all(count => count.has_room())

  claim every step, count in counts {
    before = (old counts)[step]
    is_furthest = standing.reached == step + 1
    count.name == before.name
      and count.reached == before.reached + Int(standing.reached > step)
      and count.pending == before.pending + Int(is_furthest and standing.state is :pending(_))
      and count.expired == before.expired + Int(is_furthest and standing.state is :expired)
      and count.canceled == before.canceled + Int(is_furthest and standing.state is :canceled)
  }

  for step, edit count in counts {
    if step == standing.reached { break }

    count.reached += 1
    if step + 1 < standing.reached { continue }

    match standing.state {
      :finished(_) => {}
      :pending(_) => count.pending += 1
      :expired => count.expired += 1
      :canceled => count.canceled += 1
    }
  }
}

pub proof fn counts_somebody(counted: Report, steps: [Text], standings: [Standing]) {
  require counted.is_report_of(steps, standings)
  require standings.size > 0 and every standing in standings { standing.fits(steps.size) }

  claim counted.can_be_part(steps)
}
