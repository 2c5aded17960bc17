// The keys that a question is about. Only claims use these definitions.
//
// A proof's lists and texts have no size limit, and code's do. The package's own proof infers such
// a limit where one is passed to code, but a user's release doesn't, so a `require` has to give it.

import ./breakdown { Labeled, are_groups_of, group_of, is_breakdown_of }
import ./entries { Entries, Entry }
import ./funnel { PeriodReport }
import ./periods
import ./progress { Standing }

// A key as a question sees it. `position` is its place in the order of entry.
pub data Member { position: Int, entry: Entry, segment: Text, standing: Standing }

pub spec fn standings_of(members: [Member]) -> [Standing] { members.map(member => member.standing) }

pub spec fn by_period(
  members: [Member],
  length: periods.Length,
  origin: Moment,
) -> [Labeled<Moment>] {
  members.map(member => Labeled {
    label: periods.beginning_of(member.entry.at, length, origin),
    standing: member.standing,
  })
}

pub spec fn by_beginnings(members: [Member], beginnings: [Moment]) -> [Labeled<Moment>] {
  require beginnings.size <= Size.max_items()

  // With a claim, it's checked once here. Otherwise a user's proof has to check it at each use.
  claim result.size == members.size

  members.map(member => Labeled {
    label: periods.beginning_among(member.entry.at, beginnings),
    standing: member.standing,
  })
}

pub spec fn by_segment(members: [Member]) -> [Labeled<Text>] {
  members.map(member => Labeled { label: member.segment, standing: member.standing })
}

// Whether each part is a listed period's, and is the report on just the members that entered in it.
pub spec fn are_period_reports(
  parts: [PeriodReport],
  steps: [Text],
  members: [Member],
  beginnings: [Moment],
) -> Bool {
  opaque

  every part in parts {
    periods.is_beginning(part.beginning, beginnings)
      and part.report.is_report_of(steps, entered_in(members, part.beginning, beginnings))
  }
}

spec fn entered_in(members: [Member], beginning: Moment, beginnings: [Moment]) -> [Standing] {
  standings_of(
    members.filter(member => periods.is_in_period(member.entry.at, beginning, beginnings))
  )
}

// Listed periods don't overlap, so the keys that are labeled with one are all that entered in it.
pub proof fn labels_are_periods(
  parts: [PeriodReport],
  steps: [Text],
  members: [Member],
  beginnings: [Moment],
) {
  require beginnings.size <= Size.max_items() and periods.are_beginnings(beginnings)
  require is_breakdown_of(parts, steps, by_beginnings(members, beginnings))

  claim are_period_reports(parts, steps, members, beginnings)

  prove every part in parts { periods.is_beginning(part.beginning, beginnings) }
  prove every part in parts {
    part.report.is_report_of(steps, entered_in(members, part.beginning, beginnings))
  } by {
    same_period(members, part.beginning, beginnings)
  }
}

proof fn same_period(members: [Member], beginning: Moment, beginnings: [Moment]) {
  require beginnings.size <= Size.max_items()
  require periods.are_beginnings(beginnings) and periods.is_beginning(beginning, beginnings)

  claim group_of(by_beginnings(members, beginnings), beginning)
    == entered_in(members, beginning, beginnings)

  prove every member in members {
    (periods.beginning_among(member.entry.at, beginnings) == beginning)
      == periods.is_in_period(member.entry.at, beginning, beginnings)
  }
}

// No two segments have the same number, so grouping by number is grouping by text.
pub proof fn naming_keeps_groups(
  entries: Entries,
  members: [Member],
  numbered: Map<Size, List<Standing>>,
  named: Map<Text, List<Standing>>,
) {
  require every member in members {
    entries.segments.position(member.segment) == member.entry.segment
  }

  require are_groups_of(numbered, members.map(member => Labeled {
    label: member.entry.segment,
    standing: member.standing,
  }))

  require entries.are_named(numbered, named)

  claim are_groups_of(named, by_segment(members))

  prove every name, group in named {
    group.size > 0 and group == group_of(by_segment(members), name)
  } by {
    if entries.segments.position(name) is some(number) { same_group(members, name, number) }
  }
}

proof fn same_group(members: [Member], name: Text, number: Size) {
  require name.size <= Size.max_items()
  require every member in members { (member.segment == name) == (member.entry.segment == number) }

  claim group_of(by_segment(members), name) == group_of(
    members.map(member => Labeled { label: member.entry.segment, standing: member.standing }),
    number,
  )
}
