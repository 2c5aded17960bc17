// Adds up where the keys stand.

import ./finish_times { FinishTimes }
import ./progress { Standing }

// `pending`, `expired` and `canceled` count the keys for which this is the furthest step. Together
// with the next step's `reached`, they make up this one's. At the last step they're all 0.
pub data StepCount {
  name: Text,
  reached: Size = 0,
  pending: Size = 0,
  expired: Size = 0,
  canceled: Size = 0,
}

// How many keys dropped out after this step.
pub fn StepCount.lost(self) -> Int { @expired + @canceled }

// How a funnel stood at one time, with a count for each of its steps, in order. `finish_times` is
// none until somebody has finished.
pub data Report { steps: List<StepCount>, finish_times: FinishTimes? }

pub fn tally(steps: [Text], standings: [Standing]) -> Report {
  var counts = steps.map(name => StepCount { name })
  for standing in standings { count_key(edit counts, standing) }

  durations = standings.filter_map(standing => standing.took())
  Report { steps: counts, finish_times: finish_times.summarize(durations) }
}

fn count_key(edit counts: [StepCount], standing: Standing) {
  for step in 0..standing.reached { counts[step].reached += 1 }

  edit furthest = counts[standing.reached - 1]
  match standing.state {
    :finished(_) => {}
    :pending(_) => furthest.pending += 1
    :expired => furthest.expired += 1
    :canceled => furthest.canceled += 1
  }
}
