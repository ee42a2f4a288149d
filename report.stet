// What an exploration found.

import ./probes { History, Pair }

pub data Report {
  // Every pair that was found, by input and then by value.
  pairs: List<Pair>,
  probe_count: Int,
  // Whether every point was probed. If not, there may be changes that weren't found.
  is_exhaustive: Bool,
}

internal fn Report.of(history: History) -> Report {
  Report {
    pairs: history.pairs.sorted_by(pair => (pair.axis, pair.cut(), pair.lower.point.position[..])),
    probe_count: history.outcomes.size,
    is_exhaustive: history.space.point_count() == history.outcomes.size,
  }
}
