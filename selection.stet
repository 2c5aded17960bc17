// Which keys a question is about.

// Picks the keys that entered at or after `from`, before `before` and in `segment`. Each that's
// none limits nothing.
pub type Selection {
  pub readonly from: Moment?,
  pub readonly before: Moment?,
  pub readonly segment: Text?,
}

// A selection was to end `before` a time that's earlier than its beginning, `from`.
pub data InvalidSelection { from: Moment, before: Moment }

pub InvalidSelection is Shown {
  fn text(self) -> Text { "a selection that begins at {@from} can't end at {@before}" }
}

// The empty `segment` picks the keys that were given none.
pub fn Selection.new(
  from: Moment? = none,
  before: Moment? = none,
  take segment: Text? = none,
) -> Selection fails InvalidSelection {
  claim fails == (from is some(beginning) and before is some(end) and end < beginning)
  claim if succeeds {
    result.from == from and result.before == before and result.segment == old segment
  }

  if from is some(beginning) and before is some(end) and end < beginning {
    fail InvalidSelection { from: beginning, before: end }
  }

  Selection { from, before, segment }
}

// Picks every key.
pub fn Selection.all() -> Selection { Selection { from: none, before: none, segment: none } }

// Whether it picks a key that `entered` at that time, and in `segment`.
pub fn Selection.picks(self, entered: Moment, segment: Str) -> Bool {
  claim result
    == ((if @from is some(beginning) { entered >= beginning })
      and (if @before is some(end) { entered < end })
      and (if @segment is some(wanted) { segment == wanted }))

  if @from is some(beginning) and entered < beginning { return false }
  if @before is some(end) and entered >= end { return false }
  if @segment is some(wanted) { segment == wanted } else { true }
}
