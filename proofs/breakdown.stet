// Shows that the reports on some keys' groups are a breakdown of those keys.

part of breakdown

// The prover applies this by itself, wherever a function claims a breakdown of `tally_each`'s
// parts.
proof fn reports_break_down<P: Part, K: Key + Copy + Owned>(
  parts: [P],
  steps: [Text],
  groups: Map<P.Label, List<Standing>>,
  keys: [ListedKey<K>],
  is_in: fn(ListedKey<K>, P.Label) -> Bool,
) {
  about is_breakdown_of(parts, steps, keys, is_in), are_reports_on(parts, steps, groups)

  require steps.size > 0 and every key in keys { key.standing.fits(steps.size) }
  require are_groups_of(groups, keys, is_in) and are_reports_on(parts, steps, groups)

  claim is_breakdown_of(parts, steps, keys, is_in)

  // This is why they add up: no key is counted twice, or left out.
  each_has_one_part(parts, steps, groups, keys, is_in)

  each_reports_its_keys(parts, steps, groups, keys, is_in)
  prove every part in parts { part.counted().can_be_part(steps) } by {
    report.counts_somebody(part.counted(), steps, group_of(keys, key => is_in(key, part.label())))
  }

  prove every part in parts {
    counts_exactly(part.counted(), keys, key => is_in(key, part.label()))
  } by {
    counts_its_group(part.counted(), steps, keys, key => is_in(key, part.label()))
  }

  prove every whole: Report {
    if whole.is_report_of(steps, standings_of(keys)) {
      whole.is_total_of(parts.map(part => part.counted()))
    }
  } by {
    parts_add_up(parts, steps, keys, is_in, whole)
  }
}

proof fn each_reports_its_keys<P: Part, K: Key + Copy + Owned>(
  parts: [P],
  steps: [Text],
  groups: Map<P.Label, List<Standing>>,
  keys: [ListedKey<K>],
  is_in: fn(ListedKey<K>, P.Label) -> Bool,
) {
  require steps.size > 0 and every key in keys { key.standing.fits(steps.size) }
  require are_groups_of(groups, keys, is_in) and are_reports_on(parts, steps, groups)

  claim every part in parts {
    group = group_of(keys, key => is_in(key, part.label()))
    group.size > 0 and part.counted().is_report_of(steps, group)
  } by {
    unfold are_reports_on(parts, steps, groups)
  }
}

proof fn each_has_one_part<P: Part, K: Key + Copy + Owned>(
  parts: [P],
  steps: [Text],
  groups: Map<P.Label, List<Standing>>,
  keys: [ListedKey<K>],
  is_in: fn(ListedKey<K>, P.Label) -> Bool,
) {
  require are_groups_of(groups, keys, is_in) and are_reports_on(parts, steps, groups)

  claim are_in_order(parts)
  claim every key in keys {
    any part in parts { is_in(key, part.label()) }
  }

  claim every key in keys { parts.count(part => is_in(key, part.label())) == 1 }
}

proof fn counts_its_group<K: Key + Copy + Owned>(
  counted: Report,
  steps: [Text],
  keys: [ListedKey<K>],
  is_in: fn(ListedKey<K>) -> Bool,
) {
  require counted.is_report_of(steps, group_of(keys, is_in))
  require every key in keys { key.standing.fits(steps.size) }

  claim counts_exactly(counted, keys, is_in)

  prove every figure: Figure {
    if figure.fits(steps.size) {
      figure.value_in(counted) == keys.count(key => is_in(key) and figure.counts(key.standing))
    }
  } by {
    figures.counts_its_keys(figure, counted, steps, group_of(keys, is_in))
  }

  figures.spell_out(
    counted,
    figure => figure.value_in(counted)
      == keys.count(key => is_in(key) and figure.counts(key.standing)),
  )
  count_same(keys, key => is_in(key) and key.standing.reached > 0, is_in)
}

proof fn parts_add_up<P: Part, K: Key + Copy + Owned>(
  parts: [P],
  steps: [Text],
  keys: [ListedKey<K>],
  is_in: fn(ListedKey<K>, P.Label) -> Bool,
  whole: Report,
) {
  spec reports = parts.map(part => part.counted())

  require whole.is_report_of(steps, standings_of(keys))
  require every key in keys { parts.count(part => is_in(key, part.label())) == 1 }
  require every part in parts {
    part.counted().is_report_of(steps, group_of(keys, key => is_in(key, part.label())))
  }

  claim whole.is_total_of(reports)

  prove every figure: Figure {
    if figure.fits(steps.size) {
      figure.value_in(whole) == reports.sum(part => figure.value_in(part))
    }
  } by {
    figure_adds_up(figure, parts, steps, keys, is_in, whole)
  }

  figures.spell_out(
    whole,
    figure => figure.value_in(whole) == reports.sum(part => figure.value_in(part)),
  )
}

proof fn figure_adds_up<P: Part, K: Key + Copy + Owned>(
  figure: Figure,
  parts: [P],
  steps: [Text],
  keys: [ListedKey<K>],
  is_in: fn(ListedKey<K>, P.Label) -> Bool,
  whole: Report,
) {
  require figure.fits(steps.size) and whole.is_report_of(steps, standings_of(keys))
  require every key in keys { parts.count(part => is_in(key, part.label())) == 1 }
  require every part in parts {
    part.counted().is_report_of(steps, group_of(keys, key => is_in(key, part.label())))
  }

  claim figure.value_in(whole)
    == parts.map(part => part.counted()).sum(part => figure.value_in(part))

  figures.counts_its_keys(figure, whole, steps, standings_of(keys))
  prove every part in parts {
    figure.value_in(part.counted())
      == keys.count(key => is_in(key, part.label()) and figure.counts(key.standing))
  } by {
    figures.counts_its_keys(
      figure,
      part.counted(),
      steps,
      group_of(keys, key => is_in(key, part.label())),
    )
  }

  sum_by_rows_or_columns(
    parts,
    keys,
    (part, key) => Int(is_in(key, part.label()) and figure.counts(key.standing)),
    part => figure.value_in(part.counted()),
    key => Int(figure.counts(key.standing)),
  )
}
