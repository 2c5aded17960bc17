// When each key entered a funnel, and in which segment.

import ./selection as selections { Selection }

// The keys' entries, in the order that they were made. They're found by their position.
pub type Entries {
  pub readonly list: List<Entry>,
  // Each segment's text is kept once. An entry holds its number here, and not a Frozen of it,
  // which would stop a funnel from being a constant.
  pub readonly segments: Map<Text, ()>,
} where every entry in list { entry.segment < segments.size }

pub type Entry { pub readonly at: Moment, pub readonly segment: Size }

pub fn Entries.new() -> Entries { Entries { list: [], segments: Map() } }

// With many keys, a development build may note that testing the `where` here is slow. It's proved,
// so a plain build or a release never tests it.
pub fn Entries.push(edit self, at: Moment, segment: Str) {
  claim @list.size == old @list.size + 1
  claim @list[old @list.size].at == at and @segment_at(old @list.size) == segment
  claim every position, entry in old @list {
    @list[position].at == entry.at and @segment_at(position) == (old self).segment_at(position)
  }

  number = @segments.position_or_insert(segment, ())
  @list.push(Entry { at, segment: number })
}

pub fn Entries.segment_at(self, position: Int) -> Str {
  require 0 <= position < @list.size

  @segments.key_at(@list[position].segment)
}

pub fn Entries.is_selected(self, position: Int, selection: Selection) -> Bool {
  require 0 <= position < @list.size

  selection.picks(@list[position].at, @segment_at(position))
}

// The number of a segment that some key entered in.
pub spec fn Entries.number_of(self, segment: Text) -> Size { @segments.position(segment) else 0 }

// Files each value under its segment's text, in place of its number.
pub fn Entries.name_segments<V: Owned>(self, take numbered: Map<Size, V>) -> Map<Text, V> {
  claim @are_named(old numbered, result)

  var named = Map<Text, V>()
  for number in 0..@segments.size {
    invariant every later: Size {
      later < number or identical(numbered.get(later), (old numbered).get(later))
    }

    invariant every name: Text {
      identical(
        named.get(name),
        if @segments.position(name) is some(found) and found < number {
          (old numbered).get(found)
        } else {
          none
        },
      )
    }

    if numbered.swap_remove(number) is some(value) { named[@segments.key_at(number)] = value }
  }

  named
}

pub spec fn Entries.are_named<V: Owned>(self, numbered: Map<Size, V>, named: Map<Text, V>) -> Bool {
  every name: Text {
    identical(
      named.get(name),
      if @segments.position(name) is some(number) { numbered.get(number) } else { none },
    )
  }
}
