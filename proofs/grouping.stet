// Shows that a funnel's keys are shared out into the right groups.

part of funnel

// One more key joins its own label's group, and no other.
proof fn one_more_key<Label: Key + Copy + Owned, K: Key + Copy + Owned>(
  before: Map<Label, List<Standing>>,
  after: Map<Label, List<Standing>>,
  keys: [ListedKey<K>],
  next: ListedKey<K>,
  label_of: fn(ListedKey<K>) -> Label,
) {
  spec label = label_of(next)

  require are_groups_of(before, keys, (key, other) => label_of(key) == other)
  require after.get(label) is some(group) and group == (before.get(label) else []) + [next.standing]
  require every other: Label {
    other == label or identical(after.get(other), before.get(other))
  }

  claim are_groups_of(after, keys + [next], (key, other) => label_of(key) == other)

  unfold are_groups_of(before, keys, (key, other) => label_of(key) == other)
  prove before.has(label) or group_of(keys, key => label_of(key) == label).size == 0
  prove every other: Label {
    group_of(keys + [next], key => label_of(key) == other)
      == group_of(keys, key => label_of(key) == other)
        + if other == label { [next.standing] } else { [] }
  }

  prove every key in keys + [next] { after.has(label_of(key)) }
  prove every other, group in after {
    group.size > 0 and group == group_of(keys + [next], key => label_of(key) == other)
  }
}

// Listed periods don't overlap, so the keys that are labeled with one are all that entered in it.
proof fn periods_dont_overlap<K: Key + Copy + Owned>(
  groups: Map<Moment, List<Standing>>,
  keys: [ListedKey<K>],
  beginnings: [Moment],
) {
  require beginnings.size <= Size.max_items() and periods.are_beginnings(beginnings)
  require are_groups_of(
    groups,
    keys,
    (key, beginning) => periods.beginning_among(key.entered, beginnings) == beginning,
  )

  claim every beginning, _ in groups { periods.is_beginning(beginning, beginnings) }
  claim are_groups_of(
    groups,
    keys,
    (key, beginning) => periods.is_in_period(key.entered, beginning, beginnings),
  )

  prove every beginning, _ in groups { periods.is_beginning(beginning, beginnings) }
  prove every beginning, group in groups {
    group == group_of(keys, key => periods.is_in_period(key.entered, beginning, beginnings))
  } by {
    filter_same(
      keys,
      key => periods.beginning_among(key.entered, beginnings) == beginning,
      key => periods.is_in_period(key.entered, beginning, beginnings),
    )
  }
}

// No two segments have the same number, so grouping by number is grouping by text.
proof fn naming_keeps_groups<K: Key + Copy + Owned>(
  entries: Entries,
  keys: [ListedKey<K>],
  numbered: Map<Size, List<Standing>>,
  named: Map<Text, List<Standing>>,
) {
  require every key in keys { entries.segments.has(key.segment) }
  require are_groups_of(numbered, keys, (key, number) => entries.number_of(key.segment) == number)
  require entries.are_named(numbered, named)

  claim are_groups_of(named, keys, (key, segment) => key.segment == segment)
}
