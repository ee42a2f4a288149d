// The thresholds divide the space into regions, and the documentation says that each has one
// outcome. Two probes can show that it doesn't, even if they aren't neighbors.

import ./probes { History, Probe }
import ./promises { treats_alike }
import ./space { Point, Position, Space }
import ./targets { Side, Target, alike_share_a_side }

// Two probes with different outcomes and no threshold between them. The answer changes somewhere on
// the way from one to the other, but the budget ran out before the search found where.
pub data Unlocated { first: Probe, second: Probe }

Unlocated is Shown {
  fn text(self) -> Text { "{@first}, but {@second}" }
}

internal spec fn Unlocated.is_in(self, history: History) -> Bool {
  history.has(@first) and history.has(@second) and @first.outcome != @second.outcome
}

// Whether any two probes that differ are set apart by a threshold.
internal spec fn are_uniform(history: History, targets: [Target]) -> Bool {
  every first, first_outcome in history.outcomes {
    every second, second_outcome in history.outcomes {
      first_outcome == second_outcome or any target in targets {
        not treats_alike(history.space.inputs, target.threshold, first, second)
      }
    }
  }
}

// The earliest probe that differs from the first one in its region, along with that one.
internal fn find_unlocated(history: History, targets: [Target]) -> Unlocated? {
  proved require every target in targets { target.is_in(history.space) }
  claim if result is none { are_uniform(history, targets) }
  claim if result is some(change) { change.is_in(history) }

  var first_in_region = Map<List<Side>, Position>()
  for position, outcome in history.outcomes {
    invariant every _, first in first_in_region { history.outcomes.has(first) }
    invariant every done, done_outcome in history.outcomes {
      _rest.has(done)
        or (first_in_region.get(region_of(targets, done)) is some(first)
          and history.outcomes.get(first) == done_outcome)
    }

    region = targets.map(target => target.side_of(position))
    prove region == region_of(targets, position)
    first = first_in_region.get(region) else {
      first_in_region[region] = position
      continue
    }

    if history.outcomes[first] != outcome {
      return Unlocated { first: probe_at(history, first), second: probe_at(history, position) }
    }
  }

  prove every first, _ in history.outcomes {
    every second, _ in history.outcomes {
      if every target in targets {
        treats_alike(history.space.inputs, target.threshold, first, second)
      } {
        region_of(targets, first) == region_of(targets, second)
      }
    }
  } by {
    alike_share_a_region(history.space, targets, first, second)
  }

  none
}

spec fn region_of(targets: [Target], position: Position) -> [Side] {
  targets.map(target => target.side_at(position))
}

proof fn alike_share_a_region(space: Space, targets: [Target], a: Position, b: Position) {
  require every target in targets { target.is_in(space) }
  claim if every target in targets { treats_alike(space.inputs, target.threshold, a, b) } {
    region_of(targets, a) == region_of(targets, b)
  }

  if every target in targets { treats_alike(space.inputs, target.threshold, a, b) } {
    prove every target in targets { target.side_at(a) == target.side_at(b) } by {
      alike_share_a_side(space, target, a, b)
    }
  }
}

fn probe_at(history: History, position: Position) -> Probe {
  Probe { point: Point(history.space, position), outcome: history.outcomes[position] }
}
