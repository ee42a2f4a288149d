// What an exploration found.

import ./boundaries { Boundary }
import ./compare { Check }
import ./probes { History, Pair }
import ./targets { Target }

pub data Report {
  // Every pair that was found, by input and then by value.
  pairs: List<Pair>,
  // One for each documented threshold, in the plan's order.
  checks: List<Check>,
  // The changes that no threshold accounts for.
  undocumented: List<Boundary>,
  probe_count: Int,
  // Whether every point was probed. If not, there may be changes that weren't found.
  is_exhaustive: Bool,
}

internal fn Report.of(history: History, targets: [Target], max_shift: Size) -> Report {
  pairs = history.pairs.sorted_by(pair => (pair.axis, pair.cut(), pair.lower.point.position[..]))
  comparison = compare.compare(history, pairs, targets, max_shift)
  Report {
    pairs,
    checks: comparison.checks,
    undocumented: comparison.undocumented,
    probe_count: history.outcomes.size,
    is_exhaustive: history.space.point_count() == history.outcomes.size,
  }
}

// Whether every threshold was confirmed, and no other change was found.
pub fn Report.agrees(self) -> Bool {
  @undocumented.is_empty() and @checks.all(check => check.verdict is :confirmed)
}
