// Each number in a report counts the keys that pass some test. Naming the numbers lets a proof take
// one step for them all. Only proofs use this.

import ../progress { Standing }
import ../report { Report }

// One of a step's four counts, or how many finishers took exactly so long.
pub spec type Figure =
  | reached(Int)
  | pending(Int)
  | expired(Int)
  | canceled(Int)
  | finishers(Duration)

// This and the next are inline, so that a proof can match each case with the same words in a claim.
pub inline spec fn Figure.value_in(self, counted: Report) -> Int {
  match self {
    :reached(step) => counted.steps.get(step)?.reached else 0
    :pending(step) => counted.steps.get(step)?.pending else 0
    :expired(step) => counted.steps.get(step)?.expired else 0
    :canceled(step) => counted.steps.get(step)?.canceled else 0
    :finishers(took) => counted.finishers_in(took)
  }
}

pub inline spec fn Figure.counts(self, key: Standing) -> Bool {
  match self {
    :reached(step) => key.reached > step
    :pending(step) => key.reached == step + 1 and key.state is :pending(_)
    :expired(step) => key.reached == step + 1 and key.state is :expired
    :canceled(step) => key.reached == step + 1 and key.state is :canceled
    :finishers(took) => key.state == :finished(took)
  }
}

// Whether a report on this many steps has the figure.
pub spec fn Figure.fits(self, step_count: Int) -> Bool {
  match self {
    :reached(step) | :pending(step) | :expired(step) | :canceled(step) => 0 <= step < step_count
    :finishers(_) => true
  }
}

pub proof fn counts_its_keys(
  figure: Figure,
  counted: Report,
  steps: [Text],
  standings: [Standing],
) {
  require counted.is_report_of(steps, standings) and figure.fits(steps.size)

  claim figure.value_in(counted) == standings.count(key => figure.counts(key)) by {
    if figure is :finishers(took) { counts_durations(standings, took) }
    cases figure
  }
}

proof fn counts_durations(standings: [Standing], took: Duration) {
  spec durations =
    standings.filter_map(key => if key.state is :finished(time) { time } else { none })

  claim durations.count_of(took) == standings.count(key => key.state == :finished(took))

  if standings.size > 0 { counts_durations(standings[..standings.size - 1], took) }
}

// A proof only tries the values that something mentions, so this mentions each figure.
pub proof fn spell_out(counted: Report, passes: fn(Figure) -> Bool) {
  require every figure: Figure {
    if figure.fits(counted.steps.size) { passes(figure) }
  }

  claim every step, _ in counted.steps {
    passes(:reached(step))
      and passes(:pending(step))
      and passes(:expired(step))
      and passes(:canceled(step))
  }

  claim every took: Duration { passes(:finishers(took)) }
}
