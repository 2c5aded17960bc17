// Counts how far keyed participants get through an ordered series of steps within a deadline.
//
// Declare a Funnel, `record` each event in time order, and ask for a `report` whenever you like.
// It keeps at most one timestamp per step for each key, and never the events themselves.

pub module

must not panic

part grouping, proofs/grouping

import ./breakdown { are_groups_of, group_of, is_breakdown_of, standings_of }
import ./entries { Entries }
import ./finish_times
import ./history { Event }
import ./periods
import ./plan as plans { Plan }
import ./progress { Progress, is_true_of }
import ./report
import ./selection as selections

pub type InvalidPlan = plans.InvalidPlan
pub type Report = report.Report
pub type StepCount = report.StepCount
pub type FinishTimes = finish_times.FinishTimes
pub type Percent = finish_times.Percent
pub type Standing = progress.Standing
pub type State = progress.State
pub type StateKind = progress.StateKind
pub type Selection = selections.Selection
pub type InvalidSelection = selections.InvalidSelection
pub type InvalidPeriod = periods.InvalidPeriod
pub type InvalidBeginnings = periods.InvalidBeginnings

// A call named the time `at`, but the funnel already has a step or a cancel at the later `latest`.
pub data OutOfOrder { at: Moment, latest: Moment }

pub OutOfOrder is Shown {
  fn text(self) -> Text { "{@at} is before the funnel's latest event, at {@latest}" }
}

// The parts of a breakdown. Each has a report on the selected keys that entered in it.
pub data PeriodReport { beginning: Moment, report: Report }
pub data SegmentReport { segment: Text, report: Report }

// A key in a list. It `entered` when it first did the first step, and `segment` came with that.
pub data ListedKey<K: Key + Copy + Owned> {
  key: K,
  entered: Moment,
  segment: Text,
  standing: Standing,
}

// K identifies a participant, as an order's number or a user's name does.
pub type Funnel<K: Key + Copy + Owned> {
  plan: Plan,
  // Every key that has done the first step. None is ever dropped, or it could be counted again.
  participants: Map<K, Progress>,
  // A key has the same position here as in `participants`.
  entries: Entries,
  // The time of the last step or cancel that was recorded, whether or not its key has started.
  pub readonly latest: Moment?,
} where participants.size <= entries.list.size
  // The `where` is all that the guards need, and can be kept without any claim's help.
  claim @participants.size == @entries.list.size
  claim every _, participant in @participants {
    participant.reached >= 1
      and @latest is some(latest)
      and participant.fits(@plan, latest)
      and participant.is_current(@plan)
  }

// `steps` names the events that a participant has to do, in order, and a name may be repeated. An
// attempt has `allowance` from its first step to its last. Any of `cancels` ends a key's attempts.
pub fn Funnel.new(
  take steps: List<Text>,
  allowance: Duration,
  take cancels: List<Text> = [],
) -> Funnel<K> fails InvalidPlan {
  claim fails
    == (old steps.is_empty() or allowance < 0s or (old steps).any(step => (old cancels).has(step)))
  claim if succeeds { result.latest is none and result.participants.is_empty() }
  claim if succeeds {
    result.plan.steps == old steps
      and result.plan.allowance == allowance
      and result.plan.cancels == old cancels
  }

  Funnel {
    plan: Plan(steps, allowance, cancels),
    participants: Map(),
    entries: Entries(),
    latest: none,
  }
}

// Records that `key` did `event`. Events at the same time count in the order they're recorded. One
// that's neither a step nor a cancel is ignored, whatever its date, so a feed needn't be filtered.
// `segment` is kept only if the key enters by this event, which is its first of the first step.
pub fn Funnel.record(edit self, key: K, event: Str, at: Moment, segment: Str = "")
    fails OutOfOrder {
  spec is_ignored = not (old @plan).steps.has(event) and not (old @plan).cancels.has(event)

  // An ignored event leaves no trace, so no later answer can depend on it.
  claim fails == (not is_ignored and old @latest is some(latest) and at < latest)
  claim if fails or is_ignored { identical(self, old self) } else { @latest == at }

  // Nothing else changes, so neither the plan nor a field that's added later can grow with the
  // feed.
  claim identical(self, Funnel {
    ..old self,
    participants: @participants,
    entries: @entries,
    latest: @latest,
  })

  // From a key's first start on, each of its steps and cancels is added to its history alone.
  claim if succeeds {
    @participants.has(key) == ((old @participants).has(key) or event == @plan.steps[0])
  }

  claim if succeeds and not is_ignored and @participants.has(key) {
    @events_of(key) == (old self).events_of(key) + [Event { name: event, at }]
  }

  claim every other: K {
    other == key or identical(@participants.get(other), (old @participants).get(other))
  }

  // A key's first start puts it last in the order of entry, and nothing else changes any entry.
  claim if @participants.has(key) and not (old @participants).has(key) {
    last = old @participants.size
    @participants.size == last + 1
      and @participants.key_at(last) == key
      and @entries.list[last].at == at
      and @entries.segment_at(last) == segment
  } else {
    identical(@entries, old @entries)
  }

  claim every position, entry in old @entries.list {
    @participants.key_at(position) == (old @participants).key_at(position)
      and @entries.list[position].at == entry.at
      and @entries.segment_at(position) == (old @entries).segment_at(position)
  }

  if @plan.ignores(event) { return }

  @check_order(at)
  @latest = at

  if edit @participants.get(key) is some(participant) {
    participant.record(@plan, event, at)
  } else if event == @plan.steps[0] {
    var participant = Progress()
    participant.record(@plan, event, at)
    @participants[key] = participant
    @entries.push(at, segment)
  }
}

// How the selected keys stand at `now`, supposing that every event up to then has been recorded. It
// looks at every key, and changes nothing.
pub fn Funnel.report(self, now: Moment, selection: Selection = Selection.all()) -> Report
    fails OutOfOrder {
  claim fails == (@latest is some(latest) and now < latest)

  // This holds whatever the body does, so the prover calls it empty. It's what ties the standings
  // that are counted below to the keys' events.
  claim if succeeds {
    every _, participant in @participants {
      is_true_of(participant.standing(@plan, now), @plan, participant.events, now)
    }
  }

  claim if succeeds {
    result.is_report_of(@plan.steps, standings_of(@selected(now, selection)))
  }

  // That covers this, which is repeated for a user's proof.
  claim if succeeds { result.keeps_rules(@plan.steps) }

  @check_order(now)
  var tally = report.Tally(@plan.steps)
  for position in 0..@participants.size {
    invariant tally.is_of(@plan.steps, standings_of(@selected_before(position, now, selection)))

    if not @entries.is_selected(position, selection) { continue }

    tally.add(@participants.value_at(position).standing(@plan, now))
  }

  tally.finish()
}

// Where a key stands at `now`, or none if it has never done the first step.
pub fn Funnel.standing(self, key: K, now: Moment) -> Standing? fails OutOfOrder {
  claim fails == (@latest is some(latest) and now < latest)
  claim if succeeds { (result is none) == not @participants.has(key) }

  claim if succeeds and result is some(found) { is_true_of(found, @plan, @events_of(key), now) }

  @check_order(now)
  participant = try @participants.get(key)
  participant.standing(@plan, now)
}

// A report for each period in which a selected key entered, oldest first. Periods begin at `origin`
// and at every whole number of lengths before or after it, and each includes its beginning.
pub fn Funnel.by_period(
  self,
  now: Moment,
  length: Duration,
  origin: Moment,
  selection: Selection = Selection.all(),
) -> List<PeriodReport> fails OutOfOrder | InvalidPeriod {
  claim fails == ((@latest is some(latest) and now < latest) or length <= 0s)
  claim if succeeds and periods.Length.of(length) is some(positive) {
    is_breakdown_of(
      result,
      @plan.steps,
      @selected(now, selection),
      (key, beginning) => periods.beginning_of(key.entered, positive, origin) == beginning,
    )
  }

  @check_order(now)
  positive = periods.Length.of(length) else fail InvalidPeriod { length }

  groups = @grouped(now, selection, (entered, _) => periods.beginning_of(entered, positive, origin))
  breakdown.tally_each(@plan.steps, groups)
}

// A report for each listed period in which a selected key entered, oldest first. Each runs from one
// of `beginnings` up to the next, and the last has no end. Any selected keys that entered before
// them all have one more part, which is shown as beginning at the first Moment.
pub fn Funnel.by_beginnings(
  self,
  now: Moment,
  beginnings: [Moment],
  selection: Selection = Selection.all(),
) -> List<PeriodReport> fails OutOfOrder | InvalidBeginnings {
  claim fails
    == ((@latest is some(latest) and now < latest) or not periods.are_beginnings(beginnings))
  claim if succeeds {
    is_breakdown_of(
      result,
      @plan.steps,
      @selected(now, selection),
      (key, beginning) => periods.is_in_period(key.entered, beginning, beginnings),
    )
  }

  claim if succeeds {
    every part in result { periods.is_beginning(part.beginning, beginnings) }
  }

  @check_order(now)
  periods.check_beginnings(beginnings)

  groups = @grouped(now, selection, (entered, _) => periods.beginning_among(entered, beginnings))
  proof periods_dont_overlap(groups, @selected(now, selection), beginnings)
  breakdown.tally_each(@plan.steps, groups)
}

// A report for each segment that has a selected key, in byte order.
pub fn Funnel.by_segment(
  self,
  now: Moment,
  selection: Selection = Selection.all(),
) -> List<SegmentReport> fails OutOfOrder {
  claim fails == (@latest is some(latest) and now < latest)
  claim if succeeds {
    is_breakdown_of(
      result,
      @plan.steps,
      @selected(now, selection),
      (key, segment) => key.segment == segment,
    )
  }

  @check_order(now)
  breakdown.tally_each(@plan.steps, @grouped_by_segment(now, selection))
}

// The selected keys as they stand at `now`, in the order that their entries were recorded. It can
// be narrowed to those that `reached` exactly so many steps, to one `state`, or both.
pub fn Funnel.list(
  self,
  now: Moment,
  selection: Selection = Selection.all(),
  reached: Int? = none,
  state: StateKind? = none,
) -> List<ListedKey<K>> fails OutOfOrder {
  claim fails == (@latest is some(latest) and now < latest)
  claim if succeeds {
    result == @selected(now, selection).filter(key => key.standing.matches(reached, state))
  }

  // Unless it's narrowed, it has just the keys that the selection's report counts.
  claim if succeeds and reached is none and state is none { result == @selected(now, selection) }

  // Each key is there once, and stands as it does when it's asked about alone.
  claim if succeeds {
    every i, found in result {
      @standing(found.key, now) == found.standing
        and every earlier in 0..i { result[earlier].key != found.key }
    }
  }

  @check_order(now)
  var listed = List<ListedKey<K>>()
  for position in 0..@participants.size {
    invariant listed == @selected_before(position, now, selection)
      .filter(key => key.standing.matches(reached, state))

    if not @entries.is_selected(position, selection) { continue }

    standing = @participants.value_at(position).standing(@plan, now)
    if not standing.matches(reached, state) { continue }

    listed.push(ListedKey {
      key: @participants.key_at(position),
      entered: @entries.list[position].at,
      segment: @entries.segment_at(position),
      standing,
    })
  }

  listed
}

// The events aren't kept, so the funnel can't fit one into the past, or say how things stood then.
fn Funnel.check_order(self, at: Moment) fails OutOfOrder {
  if @latest is some(latest) and at < latest { fail OutOfOrder { at, latest } }
}

// A key's steps and cancels from its first start on. Any before that can't be part of an attempt.
spec fn Funnel.events_of(self, key: K) -> [Event] {
  if @participants.get(key) is some(participant) { participant.events } else { [] }
}

// The keys that `selection` picks, as they stand at `now`, in the order that they entered.
spec fn Funnel.selected(self, now: Moment, selection: Selection) -> [ListedKey<K>] {
  // Most of a user's proofs need only this claim, and are slowed by the ones below.
  opaque

  claim every key in result {
    key.standing.fits(@plan.steps.size) and selection.picks(key.entered, key.segment)
  }

  @selected_before(@participants.size, now, selection)
}

spec fn Funnel.selected_before(
  self,
  end: Int,
  now: Moment,
  selection: Selection,
) -> [ListedKey<K>] {
  claim every key in result {
    @participants.position(key.key) is some(position)
      and position < end
      and key == @listed_at(position, now)
      and key.standing.fits(@plan.steps.size)
      and selection.picks(key.entered, key.segment)
  }

  claim result.size <= @participants.size and result.size <= max(end, 0)

  // With no limits, nobody is left out.
  claim if selection == Selection.all() and 0 <= end <= @participants.size {
    result.size == end and every position, key in result { key == @listed_at(position, now) }
  }

  claim every i, key in result {
    every earlier in 0..i {
      @participants.position(result[earlier].key) is some(first)
        and @participants.position(key.key) is some(second)
        and first < second
    }
  }

  if not 0 < end <= @participants.size { return [] }

  (earlier, key) = (@selected_before(end - 1, now, selection), @listed_at(end - 1, now))
  if selection.picks(key.entered, key.segment) { earlier + [key] } else { earlier }
}

// The key at this position in the order of entry.
spec fn Funnel.listed_at(self, position: Int, now: Moment) -> ListedKey<K> {
  require 0 <= position < @participants.size

  ListedKey {
    key: @participants.key_at(position),
    entered: @entries.list[position].at,
    segment: @entries.segment_at(position),
    standing: @participants.value_at(position).standing(@plan, now),
  }
}
