// Reports on each group of keys that share a label, such as a period's beginning or a segment.

import ./figures { Figure }
import ./funnel { PeriodReport, SegmentReport }
import ./progress { Standing }
import ./report { Report }

// One part of a breakdown, which has a label and a report.
pub trait Part: Owned {
  type Label: Key + Copy + Owned + Ordered

  of(take label: Self.Label, take report: Report) -> Self
  spec label(self) -> Self.Label
  spec counted(self) -> Report
}

PeriodReport is Part {
  Label = Moment

  fn of(take beginning: Moment, take report: Report) -> PeriodReport {
    PeriodReport { beginning, report }
  }

  spec fn label(self) -> Moment { @beginning }
  spec fn counted(self) -> Report { @report }
}

SegmentReport is Part {
  Label = Text

  fn of(take segment: Text, take report: Report) -> SegmentReport {
    SegmentReport { segment, report }
  }

  spec fn label(self) -> Text { @segment }
  spec fn counted(self) -> Report { @report }
}

// A key, as the claims see it.
pub data Labeled<Label: Key + Copy + Owned> { label: Label, standing: Standing }

// The standings of those `keys` that have this label.
pub spec fn group_of<Label: Key + Copy + Owned>(
  keys: [Labeled<Label>],
  label: Label,
) -> [Standing] {
  keys.filter(key => key.label == label).map(key => key.standing)
}

// Whether `groups` has the standings of each label's keys, and no label that has none.
pub spec fn are_groups_of<Label: Key + Copy + Owned>(
  groups: Map<Label, List<Standing>>,
  keys: [Labeled<Label>],
) -> Bool {
  opaque

  (every key in keys { groups.has(key.label) })
    and every label, group in groups { group.size > 0 and group == group_of(keys, label) }
}

// Whether the parts are in order, each key is in exactly one, and each is the report on its keys.
pub spec fn is_breakdown_of<P: Part>(parts: [P], steps: [Text], keys: [Labeled<P.Label>]) -> Bool {
  opaque

  (every i, part in parts {
    every earlier in 0..i { parts[earlier].label() < part.label() }
  })
    and (every key in keys {
      any part in parts { part.label() == key.label }
    })
    and every part in parts {
      group_of(keys, part.label()).size > 0
        and part.counted().is_report_of(steps, group_of(keys, part.label()))
    }
}

// Whether `groups` are those of `keys`, whose standings all fit the steps.
pub spec fn can_tally<Label: Key + Copy + Owned>(
  steps: [Text],
  groups: Map<Label, List<Standing>>,
  keys: [Labeled<Label>],
) -> Bool {
  steps.size > 0
    and are_groups_of(groups, keys)
    and every key in keys { key.standing.fits(steps.size) }
}

// A report on each group, in the order of their labels.
pub fn tally_each<P: Part>(
  steps: [Text],
  take groups: Map<P.Label, List<Standing>>,
  keys: ProofOnly<List<Labeled<P.Label>>>,
) -> List<P> {
  spec is_sound = can_tally(steps, old groups, keys)

  claim if is_sound { is_breakdown_of(result, steps, keys) }

  var sorted = groups.into_list()
  sorted.sort_with((a, b) => a.0 < b.0)

  var parts = List<P>()
  spec all = sorted
  prove every i, group in all {
    every earlier in 0..i { all[earlier].0 < group.0 }
  }

  prove if is_sound {
    every key in keys {
      any group in all { group.0 == key.label }
    }
  }

  for done, (label, standings) in take sorted {
    invariant parts.size == done
    invariant every i, part in parts { part.label() == all[i].0 }

    parts.push(P.of(label, report.tally(steps, standings)))
  }

  parts
}

// One more key joins its own label's group, and no other.
pub proof fn one_more_key<Label: Key + Copy + Owned>(
  before: Map<Label, List<Standing>>,
  after: Map<Label, List<Standing>>,
  keys: [Labeled<Label>],
  label: Label,
  standing: Standing,
) {
  require are_groups_of(before, keys)
  require after.get(label) is some(group) and group == (before.get(label) else []) + [standing]
  require every other: Label {
    other == label or identical(after.get(other), before.get(other))
  }

  claim are_groups_of(after, keys + [Labeled { label, standing }])

  prove before.has(label) or group_of(keys, label).size == 0
}

// Every key has reached the first step, so a part that has a key counts somebody there.
pub proof fn parts_keep_rules<P: Part>(parts: [P], steps: [Text], keys: [Labeled<P.Label>]) {
  require is_breakdown_of(parts, steps, keys)
  require every key in keys { key.standing.fits(steps.size) }

  claim every part in parts { part.counted().can_be_part(steps) } by {
    report.counts_somebody(part.counted(), steps, group_of(keys, part.label()))
  }
}

// A breakdown's parts add up to the report on all of its keys.
pub proof fn parts_add_up<P: Part>(
  parts: [P],
  steps: [Text],
  keys: [Labeled<P.Label>],
  whole: Report,
) {
  require is_breakdown_of(parts, steps, keys)
  require whole.is_report_of(steps, keys.map(key => key.standing))

  claim whole.is_total_of(parts.map(part => part.counted()))

  prove every part in parts {
    part.counted().is_report_of(steps, group_of(keys, part.label()))
  }

  // This is why they add up: no key is counted twice, or left out.
  prove every key in keys { parts.count(part => part.label() == key.label) == 1 }

  prove every figure: Figure {
    if figure.fits(steps.size) {
      figure.value_in(whole) == parts.map(part => part.counted()).sum(part => figure.value_in(part))
    }
  } by {
    figure_adds_up(figure, parts, steps, keys, whole)
  }

  figures.spell_out(
    whole,
    figure => figure.value_in(whole)
      == parts.map(part => part.counted()).sum(part => figure.value_in(part)),
  )
}

proof fn figure_adds_up<P: Part>(
  figure: Figure,
  parts: [P],
  steps: [Text],
  keys: [Labeled<P.Label>],
  whole: Report,
) {
  require figure.fits(steps.size) and whole.is_report_of(steps, keys.map(key => key.standing))
  require every key in keys { parts.count(part => part.label() == key.label) == 1 }
  require every part in parts {
    part.counted().is_report_of(steps, group_of(keys, part.label()))
  }

  claim figure.value_in(whole)
    == parts.map(part => part.counted()).sum(part => figure.value_in(part))

  figures.counts_its_keys(figure, whole, steps, keys.map(key => key.standing))
  prove every part in parts {
    figure.value_in(part.counted()) == group_of(keys, part.label()).count(key => figure.counts(key))
  } by {
    figures.counts_its_keys(figure, part.counted(), steps, group_of(keys, part.label()))
  }

  sum_by_rows_or_columns(
    parts,
    keys,
    (part, key) => Int(part.label() == key.label and figure.counts(key.standing)),
    part => figure.value_in(part.counted()),
    key => Int(figure.counts(key.standing)),
  )
}
