// Reports on each group of keys that share a label, such as a period's beginning or a segment.

part proofs/breakdown

import ./funnel { ListedKey, PeriodReport, SegmentReport }
import ./progress { Standing }
import ./proofs/figures { Figure }
import ./report { Report }

// One part of a breakdown, which has a label and a report.
pub trait Part: Owned {
  type Label: Key + Copy + Owned + Ordered

  of(take label: Self.Label, take report: Report) -> Self
  spec label(self) -> Self.Label
  spec counted(self) -> Report
}

PeriodReport is Part {
  Label = Moment

  fn of(take beginning: Moment, take report: Report) -> PeriodReport {
    PeriodReport { beginning, report }
  }

  spec fn label(self) -> Moment { @beginning }
  spec fn counted(self) -> Report { @report }
}

SegmentReport is Part {
  Label = Text

  fn of(take segment: Text, take report: Report) -> SegmentReport {
    SegmentReport { segment, report }
  }

  spec fn label(self) -> Text { @segment }
  spec fn counted(self) -> Report { @report }
}

// All that's proved about any breakdown of `keys`, where `is_in` says whether a key belongs in the
// part with some label. A user's proof has to see into this, so it isn't opaque.
pub spec fn is_breakdown_of<P: Part, K: Key + Copy + Owned>(
  parts: [P],
  steps: [Text],
  keys: [ListedKey<K>],
  is_in: fn(ListedKey<K>, P.Label) -> Bool,
) -> Bool {
  are_in_order(parts)
    and (every key in keys {
      any part in parts { is_in(key, part.label()) }
    })
    and (every part in parts { part.counted().can_be_part(steps) })
    and (every part in parts {
      counts_exactly(part.counted(), keys, key => is_in(key, part.label()))
    })
    // They add up to the report on all the keys, so no key is in two of them.
    and every whole: Report {
      if whole.is_report_of(steps, standings_of(keys)) {
        whole.is_total_of(parts.map(part => part.counted()))
      }
    }
}

spec fn are_in_order<P: Part>(parts: [P]) -> Bool {
  opaque

  every i, part in parts {
    every earlier in 0..i { parts[earlier].label() < part.label() }
  }
}

// Whether the report's counts and finish times are those of just the keys that are in it. This
// repeats `Report.is_report_of` in the words that a user's claim has, so that their proof can match
// each count. proofs/breakdown.stet shows that it follows.
spec fn counts_exactly<K: Key + Copy + Owned>(
  counted: Report,
  keys: [ListedKey<K>],
  is_in: fn(ListedKey<K>) -> Bool,
) -> Bool {
  counted.steps.first() is some(first)
    and first.reached == keys.count(is_in)
    and (every step, count in counted.steps {
      count.reached == keys.count(key => is_in(key) and key.standing.reached > step)
        and count.pending == keys.count(
          key => is_in(key)
            and key.standing.reached == step + 1
            and key.standing.state is :pending(_)
        )
        and count.expired == keys.count(
          key => is_in(key) and key.standing.reached == step + 1 and key.standing.state is :expired
        )
        and count.canceled == keys.count(
          key => is_in(key) and key.standing.reached == step + 1 and key.standing.state is :canceled
        )
    })
    and every took: Duration {
      counted.finishers_in(took)
        == keys.count(key => is_in(key) and key.standing.state == :finished(took))
    }
}

pub spec fn standings_of<K: Key + Copy + Owned>(keys: [ListedKey<K>]) -> [Standing] {
  keys.map(key => key.standing)
}

// The standings of those `keys` that are in a group.
pub spec fn group_of<K: Key + Copy + Owned>(
  keys: [ListedKey<K>],
  is_in: fn(ListedKey<K>) -> Bool,
) -> [Standing] {
  keys.filter(is_in).map(key => key.standing)
}

// Whether each key is in just one group, and each group has its keys' standings and isn't empty.
pub spec fn are_groups_of<Label: Key + Copy + Owned, K: Key + Copy + Owned>(
  groups: Map<Label, List<Standing>>,
  keys: [ListedKey<K>],
  is_in: fn(ListedKey<K>, Label) -> Bool,
) -> Bool {
  opaque

  (every key in keys {
    any label, _ in groups { is_in(key, label) }
  })
    and (every key in keys {
      every a, _ in groups {
        every b, _ in groups {
          if is_in(key, a) and is_in(key, b) { a == b }
        }
      }
    })
    and every label, group in groups {
      group.size > 0 and group == group_of(keys, key => is_in(key, label))
    }
}

// Whether there's a part for each group, in order, with the report on it.
spec fn are_reports_on<P: Part>(
  parts: [P],
  steps: [Text],
  groups: Map<P.Label, List<Standing>>,
) -> Bool {
  opaque

  are_in_order(parts)
    and (every label, _ in groups {
      any part in parts { part.label() == label }
    })
    and every part in parts {
      groups.get(part.label()) is some(group)
        and if steps.size > 0 and every key in group { key.fits(steps.size) } {
          part.counted().is_report_of(steps, group)
        }
    }
}

// A report on each group, in the order of their labels. From this claim and `are_groups_of`,
// `reports_break_down` gives the caller `is_breakdown_of`.
pub fn tally_each<P: Part>(steps: [Text], take groups: Map<P.Label, List<Standing>>) -> List<P> {
  claim are_reports_on(result, steps, old groups)

  var sorted = groups.into_list()
  sorted.sort_with((a, b) => a.0 < b.0)

  var parts = List<P>()
  spec all = sorted
  prove every i, group in all {
    every earlier in 0..i { all[earlier].0 < group.0 }
  }

  prove every label, _ in old groups {
    any group in all { group.0 == label }
  }

  for done, (label, standings) in take sorted {
    invariant parts.size == done
    invariant every i, part in parts { part.label() == all[i].0 }

    parts.push(P.of(label, report.tally(steps, standings)))
  }

  parts
}
