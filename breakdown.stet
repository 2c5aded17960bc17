// Reports on each group of keys that share a label, such as a period's beginning or a segment.

import ./funnel { ListedKey, PeriodReport, SegmentReport }
import ./progress { Standing }
import ./figures { Figure }
import ./report { Report }

// One part of a breakdown, which has a label and a report.
pub trait Part: Owned {
  type Label: Key + Copy + Owned + Ordered

  of(take label: Self.Label, take report: Report) -> Self
  spec label(self) -> Self.Label
  spec counted(self) -> Report
}

PeriodReport is Part {
  Label = Moment

  fn of(take beginning: Moment, take report: Report) -> PeriodReport {
    PeriodReport { beginning, report }
  }

  spec fn label(self) -> Moment { @beginning }
  spec fn counted(self) -> Report { @report }
}

SegmentReport is Part {
  Label = Text

  fn of(take segment: Text, take report: Report) -> SegmentReport {
    SegmentReport { segment, report }
  }

  spec fn label(self) -> Text { @segment }
  spec fn counted(self) -> Report { @report }
}

// All that's proved about any breakdown of `keys`, where `is_in` says whether a key belongs in the
// part with some label. A user's proof has to see into this, so it isn't opaque.
pub spec fn is_breakdown_of<P: Part, K: Key + Copy + Owned>(
  parts: [P],
  steps: [Text],
  keys: [ListedKey<K>],
  is_in: fn(ListedKey<K>, P.Label) -> Bool,
) -> Bool {
  are_in_order(parts)
    and (every key in keys {
      any part in parts { is_in(key, part.label()) }
    })
    and (every part in parts { part.counted().can_be_part(steps) })
    and (every part in parts {
      counts_exactly(part.counted(), keys, key => is_in(key, part.label()))
    })
    // So no key is in two parts.
    and every whole: Report {
      if whole.is_report_of(steps, standings_of(keys)) {
        whole.is_total_of(parts.map(part => part.counted()))
      }
    }
}

spec fn are_in_order<P: Part>(parts: [P]) -> Bool {
  every i, part in parts {
    every earlier in 0..i { parts[earlier].label() < part.label() }
  }
}

// Whether the report's counts and finish times are those of just the keys that are in it.
spec fn counts_exactly<K: Key + Copy + Owned>(
  counted: Report,
  keys: [ListedKey<K>],
  is_in: fn(ListedKey<K>) -> Bool,
) -> Bool {
  counted.steps.first() is some(first)
    and first.reached == keys.count(is_in)
    and (every step, count in counted.steps {
      count.reached == keys.count(key => is_in(key) and key.standing.reached > step)
        and count.pending == keys.count(
          key => is_in(key)
            and key.standing.reached == step + 1
            and key.standing.state is :pending(_)
        )
        and count.expired == keys.count(
          key => is_in(key) and key.standing.reached == step + 1 and key.standing.state is :expired
        )
        and count.canceled == keys.count(
          key => is_in(key) and key.standing.reached == step + 1 and key.standing.state is :canceled
        )
    })
    and every took: Duration {
      counted.finishers_in(took)
        == keys.count(key => is_in(key) and key.standing.state == :finished(took))
    }
}

pub spec fn standings_of<K: Key + Copy + Owned>(keys: [ListedKey<K>]) -> [Standing] {
  keys.map(key => key.standing)
}

// The standings of those `keys` that are in a group.
pub spec fn group_of<K: Key + Copy + Owned>(
  keys: [ListedKey<K>],
  is_in: fn(ListedKey<K>) -> Bool,
) -> [Standing] {
  keys.filter(is_in).map(key => key.standing)
}

// Whether each key is in just one group, and each group has its keys' standings and isn't empty.
pub spec fn are_groups_of<Label: Key + Copy + Owned, K: Key + Copy + Owned>(
  groups: Map<Label, List<Standing>>,
  keys: [ListedKey<K>],
  is_in: fn(ListedKey<K>, Label) -> Bool,
) -> Bool {
  opaque

  (every key in keys {
    any label, _ in groups { is_in(key, label) }
  })
    and (every key in keys {
      every a, _ in groups {
        every b, _ in groups {
          if is_in(key, a) and is_in(key, b) { a == b }
        }
      }
    })
    and every label, group in groups {
      group.size > 0 and group == group_of(keys, key => is_in(key, label))
    }
}

// Whether there's a part for each group, in order, with the report on it.
spec fn are_reports_on<P: Part>(
  parts: [P],
  steps: [Text],
  groups: Map<P.Label, List<Standing>>,
) -> Bool {
  opaque

  are_in_order(parts)
    and (every label, _ in groups {
      any part in parts { part.label() == label }
    })
    and every part in parts {
      groups.get(part.label()) is some(group)
        and if steps.size > 0 and every key in group { key.fits(steps.size) } {
          part.counted().is_report_of(steps, group)
        }
    }
}

// A report on each group, in the order of their labels.
pub fn tally_each<P: Part>(steps: [Text], take groups: Map<P.Label, List<Standing>>) -> List<P> {
  claim are_reports_on(result, steps, old groups)

  var sorted = groups.into_list()
  sorted.sort_with((a, b) => a.0 < b.0)

  var parts = List<P>()
  spec all = sorted
  prove every i, group in all {
    every earlier in 0..i { all[earlier].0 < group.0 }
  }

  prove every label, _ in old groups {
    any group in all { group.0 == label }
  }

  for done, (label, standings) in take sorted {
    invariant parts.size == done
    invariant every i, part in parts { part.label() == all[i].0 }

    parts.push(P.of(label, report.tally(steps, standings)))
  }

  parts
}

// One more key joins its own label's group, and no other.
pub proof fn one_more_key<Label: Key + Copy + Owned, K: Key + Copy + Owned>(
  before: Map<Label, List<Standing>>,
  after: Map<Label, List<Standing>>,
  keys: [ListedKey<K>],
  next: ListedKey<K>,
  label_of: fn(ListedKey<K>) -> Label,
) {
  spec label = label_of(next)

  require are_groups_of(before, keys, (key, other) => label_of(key) == other)
  require after.get(label) is some(group) and group == (before.get(label) else []) + [next.standing]
  require every other: Label {
    other == label or identical(after.get(other), before.get(other))
  }

  claim are_groups_of(after, keys + [next], (key, other) => label_of(key) == other)

  unfold are_groups_of(before, keys, (key, other) => label_of(key) == other)
  prove before.has(label) or group_of(keys, key => label_of(key) == label).size == 0
  prove every other: Label {
    group_of(keys + [next], key => label_of(key) == other)
      == group_of(keys, key => label_of(key) == other)
        + if other == label { [next.standing] } else { [] }
  }

  prove every key in keys + [next] { after.has(label_of(key)) }
  prove every other, group in after {
    group.size > 0 and group == group_of(keys + [next], key => label_of(key) == other)
  }
}

// The reports on the keys' groups are a breakdown of those keys.
proof fn reports_break_down<P: Part, K: Key + Copy + Owned>(
  parts: [P],
  steps: [Text],
  groups: Map<P.Label, List<Standing>>,
  keys: [ListedKey<K>],
  is_in: fn(ListedKey<K>, P.Label) -> Bool,
) {
  about is_breakdown_of(parts, steps, keys, is_in), are_reports_on(parts, steps, groups)

  require steps.size > 0 and every key in keys { key.standing.fits(steps.size) }
  require are_groups_of(groups, keys, is_in) and are_reports_on(parts, steps, groups)

  claim is_breakdown_of(parts, steps, keys, is_in)

  // This is why they add up: no key is counted twice, or left out.
  each_has_one_part(parts, steps, groups, keys, is_in)

  each_reports_its_keys(parts, steps, groups, keys, is_in)
  prove every part in parts { part.counted().can_be_part(steps) } by {
    group_fits(keys, key => is_in(key, part.label()), steps.size)
    report.counts_somebody(part.counted(), steps, group_of(keys, key => is_in(key, part.label())))
  }

  prove every part in parts {
    counts_exactly(part.counted(), keys, key => is_in(key, part.label()))
  } by {
    counts_its_group(part.counted(), steps, keys, key => is_in(key, part.label()))
  }

  prove every whole: Report {
    if whole.is_report_of(steps, standings_of(keys)) {
      whole.is_total_of(parts.map(part => part.counted()))
    }
  } by {
    parts_add_up(parts, steps, keys, is_in, whole)
  }
}

proof fn each_reports_its_keys<P: Part, K: Key + Copy + Owned>(
  parts: [P],
  steps: [Text],
  groups: Map<P.Label, List<Standing>>,
  keys: [ListedKey<K>],
  is_in: fn(ListedKey<K>, P.Label) -> Bool,
) {
  require steps.size > 0 and every key in keys { key.standing.fits(steps.size) }
  require are_groups_of(groups, keys, is_in) and are_reports_on(parts, steps, groups)

  claim every part in parts {
    group = group_of(keys, key => is_in(key, part.label()))
    group.size > 0 and part.counted().is_report_of(steps, group)
  } by {
    unfold are_reports_on(parts, steps, groups)
    unfold are_groups_of(groups, keys, is_in)
    group_fits(keys, key => is_in(key, part.label()), steps.size)
    prove groups.get(part.label()) is some(found)
      and found.size > 0
      and found == group_of(keys, key => is_in(key, part.label()))
  }
}

proof fn group_fits<K: Key + Copy + Owned>(
  keys: [ListedKey<K>],
  is_in: fn(ListedKey<K>) -> Bool,
  step_count: Int,
) {
  require every key in keys { key.standing.fits(step_count) }

  claim every standing in group_of(keys, is_in) { standing.fits(step_count) }
}

proof fn each_has_one_part<P: Part, K: Key + Copy + Owned>(
  parts: [P],
  steps: [Text],
  groups: Map<P.Label, List<Standing>>,
  keys: [ListedKey<K>],
  is_in: fn(ListedKey<K>, P.Label) -> Bool,
) {
  require are_groups_of(groups, keys, is_in) and are_reports_on(parts, steps, groups)

  claim are_in_order(parts)
  claim every key in keys {
    any part in parts { is_in(key, part.label()) }
  }

  claim every key in keys { parts.count(part => is_in(key, part.label())) == 1 } by {
    if groups.keys().first_where(label => is_in(key, label)) is some(label) {
      count_same(parts, part => is_in(key, part.label()), part => part.label() == label)
      label_occurs_once(parts, label)
    }
  }
}

proof fn label_occurs_once<P: Part>(parts: [P], label: P.Label) {
  require are_in_order(parts) and any part in parts { part.label() == label }

  claim parts.count(part => part.label() == label) == 1
}

proof fn counts_its_group<K: Key + Copy + Owned>(
  counted: Report,
  steps: [Text],
  keys: [ListedKey<K>],
  is_in: fn(ListedKey<K>) -> Bool,
) {
  require counted.is_report_of(steps, group_of(keys, is_in))
  require every key in keys { key.standing.fits(steps.size) }

  claim counts_exactly(counted, keys, is_in)

  prove every figure: Figure {
    if figure.fits(steps.size) {
      figure.value_in(counted) == keys.count(key => is_in(key) and figure.counts(key.standing))
    }
  } by {
    figures.counts_its_keys(figure, counted, steps, group_of(keys, is_in))
    same_count(keys, is_in, key => figure.counts(key))
  }

  figures.spell_out(
    counted,
    figure => figure.value_in(counted)
      == keys.count(key => is_in(key) and figure.counts(key.standing)),
  )
  count_same(keys, key => is_in(key) and key.standing.reached > 0, is_in)
}

proof fn same_count<K: Key + Copy + Owned>(
  keys: [ListedKey<K>],
  is_in: fn(ListedKey<K>) -> Bool,
  passes: fn(Standing) -> Bool,
) {
  claim group_of(keys, is_in).count(passes)
    == keys.count(key => is_in(key) and passes(key.standing))
}

proof fn parts_add_up<P: Part, K: Key + Copy + Owned>(
  parts: [P],
  steps: [Text],
  keys: [ListedKey<K>],
  is_in: fn(ListedKey<K>, P.Label) -> Bool,
  whole: Report,
) {
  spec reports = parts.map(part => part.counted())

  require whole.is_report_of(steps, standings_of(keys))
  require every key in keys { parts.count(part => is_in(key, part.label())) == 1 }
  require every part in parts {
    part.counted().is_report_of(steps, group_of(keys, key => is_in(key, part.label())))
  }

  claim whole.is_total_of(reports)

  prove every figure: Figure {
    if figure.fits(steps.size) {
      figure.value_in(whole) == reports.sum(part => figure.value_in(part))
    }
  } by {
    figures.counts_its_keys(figure, whole, steps, standings_of(keys))
    prove every part in parts {
      figure.value_in(part.counted())
        == group_of(keys, key => is_in(key, part.label())).count(key => figure.counts(key))
    } by {
      figures.counts_its_keys(
        figure,
        part.counted(),
        steps,
        group_of(keys, key => is_in(key, part.label())),
      )
    }

    counts_add_up(parts, keys, is_in, part => figure.value_in(part), key => figure.counts(key))
  }

  figures.spell_out(
    whole,
    figure => figure.value_in(whole) == reports.sum(part => figure.value_in(part)),
  )
}

// If each part's `figure` counts its keys that pass a test, they add up to all the keys that do.
proof fn counts_add_up<P: Part, K: Key + Copy + Owned>(
  parts: [P],
  keys: [ListedKey<K>],
  is_in: fn(ListedKey<K>, P.Label) -> Bool,
  figure: fn(Report) -> Int,
  passes: fn(Standing) -> Bool,
) {
  require every key in keys { parts.count(part => is_in(key, part.label())) == 1 }
  require every part in parts {
    figure(part.counted()) == group_of(keys, key => is_in(key, part.label())).count(passes)
  }

  claim parts.map(part => part.counted()).sum(figure) == standings_of(keys).count(passes)

  sum_by_rows_or_columns(
    parts,
    keys,
    (part, key) => Int(is_in(key, part.label()) and passes(key.standing)),
    part => figure(part.counted()),
    key => Int(passes(key.standing)),
  )
}
