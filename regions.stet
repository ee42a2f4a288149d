// The thresholds and the rows' conditions divide the space into regions, and the documentation says
// that each has one outcome. Two probes can show that it doesn't, even if they aren't neighbors.

import ./probes { History, Probe }
import ./promises { divides }
import ./sides { Reach, Side, alike_share_a_side, is_silent_on, side_at, side_of }
import ./space { Position, Space }
import ./tables { Table, undivided_share_a_section }
import ./targets { Target }

// Two probes with different outcomes and nothing documented between them. The answer changes
// somewhere on the way from one to the other, but the budget ran out before the search found where.
pub data Unlocated { first: Probe, second: Probe }

Unlocated is Shown {
  fn text(self) -> Text { "{@first}, but {@second}" }
}

internal spec fn Unlocated.is_in(self, history: History) -> Bool {
  history.has(@first) and history.has(@second) and @first.outcome != @second.outcome
}

// Whether any two probes that differ are set apart by a row, or by a threshold with each reach.
internal spec fn are_uniform(history: History, targets: [Target], published: Table) -> Bool {
  are_uniform_with(:as_stated, history, targets, published)
    and are_uniform_with(:everywhere, history, targets, published)
}

spec fn are_uniform_with(
  reach: Reach,
  history: History,
  targets: [Target],
  published: Table,
) -> Bool {
  every first, first_outcome in history.outcomes {
    every second, second_outcome in history.outcomes {
      first_outcome == second_outcome
        or divides(history.space.inputs, published.source(), first, second)
        or any target in targets {
          not is_silent_on(target, reach, history.space.inputs, first, second)
        }
    }
  }
}

// Each reach finds changes that the other misses. A threshold only divides the points that meet its
// conditions, but the end of a condition isn't a documented change itself.
internal fn find_unlocated(history: History, targets: [Target], published: Table) -> Unlocated? {
  proved require every target in targets { target.is_in(history.space) }
  proved require published.is_in(history.space)
  claim if result is none { are_uniform(history, targets, published) }
  claim if result is some(change) { change.is_in(history) }

  find_with(:as_stated, history, targets, published)
    else find_with(:everywhere, history, targets, published)
}

// The earliest probe that differs from the first one in its region, along with that one.
fn find_with(reach: Reach, history: History, targets: [Target], published: Table) -> Unlocated? {
  proved require every target in targets { target.is_in(history.space) }
  proved require published.is_in(history.space)
  claim if result is none { are_uniform_with(reach, history, targets, published) }
  claim if result is some(change) { change.is_in(history) }

  var first_in_region = Map<(List<Side>, List<Int>), Position>()
  for position, outcome in history.outcomes {
    invariant every _, first in first_in_region { history.outcomes.has(first) }
    invariant every done, done_outcome in history.outcomes {
      _rest.has(done) or any (sides, section), first in first_in_region {
        sides == region_of(targets, reach, done)
          and section == published.section_at(done)
          and history.outcomes.get(first) == done_outcome
      }
    }

    region =
      (targets.map(target => side_of(target, reach, position)), published.section_of(position))
    prove region.0 == region_of(targets, reach, position)
    first = first_in_region.get(region) else {
      first_in_region[region] = position
      continue
    }

    if history.outcomes[first] != outcome {
      return Unlocated { first: history.probe_at(first), second: history.probe_at(position) }
    }
  }

  prove every first, _ in history.outcomes {
    every second, _ in history.outcomes {
      if every target in targets {
        is_silent_on(target, reach, history.space.inputs, first, second)
      } {
        region_of(targets, reach, first) == region_of(targets, reach, second)
      }
    }
  } by {
    alike_share_a_region(history.space, targets, reach, first, second)
  }

  prove every first, _ in history.outcomes {
    every second, _ in history.outcomes {
      if not divides(history.space.inputs, published.source(), first, second) {
        published.section_at(first) == published.section_at(second)
      }
    }
  } by {
    undivided_share_a_section(history.space, published, first, second)
  }

  none
}

spec fn region_of(targets: [Target], reach: Reach, position: Position) -> [Side] {
  targets.map(target => side_at(target, reach, position))
}

proof fn alike_share_a_region(
  space: Space,
  targets: [Target],
  reach: Reach,
  a: Position,
  b: Position,
) {
  require every target in targets { target.is_in(space) }
  claim if every target in targets { is_silent_on(target, reach, space.inputs, a, b) } {
    region_of(targets, reach, a) == region_of(targets, reach, b)
  }

  if every target in targets { is_silent_on(target, reach, space.inputs, a, b) } {
    prove every target in targets { side_at(target, reach, a) == side_at(target, reach, b) } by {
      alike_share_a_side(space, target, reach, a, b)
    }
  }
}
