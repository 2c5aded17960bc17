// Reports on each group of keys that share a label, such as a period's beginning or a segment.

import ./progress { Standing }
import ./report { Report }

// A report on each group, in the order of their labels.
pub fn tally_each<Label: Key + Copy + Owned + Ordered>(
  steps: [Text],
  take groups: Map<Label, List<Standing>>,
) -> List<(Label, Report)> {
  var sorted = groups.into_list()
  sorted.sort_with((a, b) => a.0 < b.0)

  var parts = List<(Label, Report)>()
  for (label, standings) in take sorted { parts.push((label, report.tally(steps, standings))) }

  parts
}
