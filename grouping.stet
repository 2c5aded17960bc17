// Shares out a funnel's keys, for a breakdown.

part of funnel

// Shares out the selected keys' standings in one pass, by a label of each one's entry time and
// segment's number.
fn Funnel.grouped<K: Key + Copy + Owned, Label: Key + Copy + Owned>(
  self,
  now: Moment,
  selection: Selection,
  label_of: pure fn(Moment, Size) -> Label,
) -> Map<Label, List<Standing>> {
  claim are_groups_of(
    result,
    @selected(now, selection),
    (key, label) => label_of(key.entered, @entries.number_of(key.segment)) == label,
  )

  var groups = Map<Label, List<Standing>>()
  for position in 0..@participants.size {
    spec keys = @selected_before(position, now, selection)

    invariant are_groups_of(
      groups,
      keys,
      (key, label) => label_of(key.entered, @entries.number_of(key.segment)) == label,
    )

    if not @entries.is_selected(position, selection) { continue }

    entry = @entries.list[position]
    label = label_of(entry.at, entry.segment)
    standing = @participants.value_at(position).standing(@plan, now)
    spec before = groups
    groups.get_or_insert(label, []).push(standing)

    // Without this, the proof takes a long search, which a user's release may repeat.
    proof one_more_key(
      before,
      groups,
      keys,
      @listed_at(position, now),
      key => label_of(key.entered, @entries.number_of(key.segment)),
    )
  }

  groups
}

// Grouping by a segment's number takes the same time however long its text is.
fn Funnel.grouped_by_segment(self, now: Moment, selection: Selection) -> Map<Text, List<Standing>> {
  claim are_groups_of(result, @selected(now, selection), (key, segment) => key.segment == segment)

  numbered = @grouped(now, selection, (_, segment) => segment)
  spec before = numbered
  groups = @entries.name_segments(numbered)
  proof naming_keeps_groups(@entries, @selected(now, selection), before, groups)
  groups
}
