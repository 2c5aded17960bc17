// The keys that a question is about. Only claims use these definitions.

import ./breakdown { Labeled, are_groups_of, group_of }
import ./entries { Entries, Entry }
import ./periods
import ./progress { Standing }

// A key as a question sees it. `position` is its place in the order of entry.
pub data Member { position: Int, entry: Entry, segment: Text, standing: Standing }

pub spec fn standings_of(members: [Member]) -> [Standing] { members.map(member => member.standing) }

pub spec fn by_period(
  members: [Member],
  length: periods.Length,
  origin: Moment,
) -> [Labeled<Moment>] {
  members.map(member => Labeled {
    label: periods.beginning_of(member.entry.at, length, origin),
    standing: member.standing,
  })
}

pub spec fn by_beginnings(members: [Member], beginnings: [Moment]) -> [Labeled<Moment>] {
  members.map(member => Labeled {
    label: periods.beginning_among(member.entry.at, beginnings),
    standing: member.standing,
  })
}

pub spec fn by_segment(members: [Member]) -> [Labeled<Text>] {
  members.map(member => Labeled { label: member.segment, standing: member.standing })
}

// No two segments have the same number, so grouping by number is grouping by text.
pub proof fn naming_keeps_groups(
  entries: Entries,
  members: [Member],
  numbered: Map<Size, List<Standing>>,
  named: Map<Text, List<Standing>>,
) {
  require every member in members {
    entries.segments.position(member.segment) == member.entry.segment
  }

  require are_groups_of(numbered, members.map(member => Labeled {
    label: member.entry.segment,
    standing: member.standing,
  }))

  require entries.are_named(numbered, named)

  claim are_groups_of(named, by_segment(members))

  prove every name, group in named {
    group.size > 0 and group == group_of(by_segment(members), name)
  } by {
    if entries.segments.position(name) is some(number) { same_group(members, name, number) }
  }
}

proof fn same_group(members: [Member], name: Text, number: Size) {
  require every member in members { (member.segment == name) == (member.entry.segment == number) }

  claim group_of(by_segment(members), name) == group_of(
    members.map(member => Labeled { label: member.entry.segment, standing: member.standing }),
    number,
  )
}
