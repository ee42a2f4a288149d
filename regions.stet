// The thresholds divide the space into regions, and the documentation says that each has one
// outcome. Two probes can show that it doesn't, even if they aren't neighbors.

import ./probes { History, Probe }
import ./space { Point, Position }
import ./targets { Side, Target }

// Two probes with different outcomes and no threshold between them. The answer changes somewhere on
// the way from one to the other, but the budget ran out before the search found where.
pub data Unlocated { first: Probe, second: Probe }

Unlocated is Shown {
  fn text(self) -> Text { "{@first}, but {@second}" }
}

internal spec fn Unlocated.is_in(self, history: History) -> Bool {
  history.has(@first) and history.has(@second) and @first.outcome != @second.outcome
}

// The earliest probe that differs from the first one in its region, along with that one.
internal fn find_unlocated(history: History, targets: [Target]) -> Unlocated? {
  claim if result is some(change) { change.is_in(history) }

  var first_in_region = Map<List<Side>, Position>()
  for position, outcome in history.outcomes {
    region = targets.map(target => target.side_of(position))
    first = first_in_region.get(region) else {
      first_in_region[region] = position
      continue
    }

    if history.outcomes[first] != outcome {
      return Unlocated { first: probe_at(history, first), second: probe_at(history, position) }
    }
  }

  none
}

fn probe_at(history: History, position: Position) -> Probe {
  Probe { point: Point(history.space, position), outcome: history.outcomes[position] }
}
