// Finds the categories that a threshold covers, but that none of its pairs was seen in.

import ./categories { Category, CategorySets, category_sets, covered_where, is_covered }
import ./probes { History, Pair }
import ./space { Space, moved }
import ./targets { Target }

internal fn unseen_categories(space: Space, seen: [Pair], target: Target) -> List<Category> {
  claim result.is_empty() == is_seen_throughout(space, seen, target)

  present = categories_of(space, seen)
  covered_where(space, target.scope, (axis, category) => not present[axis].has(category))
}

// A category only counts if a pair was carried to it and vanished. Where it was merely sampled, the
// value of some other input may be what hid the threshold.
internal fn missing_categories(
  history: History,
  seen: [Pair],
  target: Target,
  cut: Int,
) -> List<Category> {
  proved require target.is_in(history.space) and not history.space.inputs[target.axis].is_category()
  proved require are_all_at(history, seen, target.axis, cut)
  claim result.is_empty() == is_missing_for_none(history, seen, target)

  present = categories_of(history.space, seen)
  carried = category_sets(history.space, axis => carried_to(history, seen, target.axis, cut, axis))
  prove every axis, input in history.space.inputs {
    every category: Int {
      if input.is_category() {
        carried[axis].has(category)
          == any pair in seen { was_carried(history, pair, axis, category) }
      }
    }
  }

  covered_where(history.space, target.scope, (axis, category) => {
    not present[axis].has(category) and carried[axis].has(category)
  })
}

fn categories_of(space: Space, pairs: [Pair]) -> CategorySets {
  claim result.size == space.inputs.size and every axis, input in space.inputs {
    every category: Int {
      if input.is_category() {
        result[axis].has(category) == was_seen(pairs, axis, category)
      }
    }
  }

  category_sets(space, axis => Set.of(pairs.map(pair => pair.lower.point.position[axis])))
}

internal spec fn is_seen_throughout(space: Space, seen: [Pair], target: Target) -> Bool {
  every axis: Int {
    every category: Int {
      if is_covered(space, target.scope, axis, category) { was_seen(seen, axis, category) }
    }
  }
}

internal spec fn is_missing_for_none(history: History, seen: [Pair], target: Target) -> Bool {
  every axis: Int {
    every category: Int {
      if is_covered(history.space, target.scope, axis, category) {
        not vanished(history, seen, axis, category)
      }
    }
  }
}

// Whether one of some pairs has this value on this axis.
internal spec fn was_seen(seen: [Pair], axis: Int, value: Int) -> Bool {
  any pair in seen { pair.lower.point.position.get(axis) == value }
}

// Whether one of some pairs was tried again with this value on this axis, and none of them has it.
internal spec fn vanished(history: History, seen: [Pair], axis: Int, value: Int) -> Bool {
  not was_seen(seen, axis, value) and any pair in seen { was_carried(history, pair, axis, value) }
}

// Whether both points of a pair were also tried with this value on this axis.
spec fn was_carried(history: History, pair: Pair, axis: Int, value: Int) -> Bool {
  0 <= axis < pair.lower.point.position.size
    and history.outcomes.has(pair.lower.point.position.with_item_at(axis, value))
    and history.outcomes.has(pair.upper.point.position.with_item_at(axis, value))
}

// The values on an axis that one of some pairs was tried with. They all lie at one cut of another.
fn carried_to(history: History, seen: [Pair], cut_axis: Int, cut: Int, axis: Int) -> Set<Int> {
  proved require are_all_at(history, seen, cut_axis, cut) and axis != cut_axis
  proved require 0 <= axis < history.space.inputs.size and 0 <= cut_axis < history.space.inputs.size
  claim every value: Int {
    result.has(value) == any pair in seen { was_carried(history, pair, axis, value) }
  }

  // Positions that only differ on the axis have the same line.
  lines = Set.of(seen.map(pair => moved(pair.lower.point.position, axis, 0)))
  var values = Set<Int>()
  for position, _ in history.outcomes {
    invariant every value in values {
      any pair in seen { was_carried(history, pair, axis, value) }
    }

    invariant every pair in seen {
      every value: Int {
        if was_carried(history, pair, axis, value) {
          values.has(value) or _rest.has(pair.lower.point.position.with_item_at(axis, value))
        }
      }
    }

    prove every pair in seen { is_line_exact(pair, position, axis) } by {
      line_is_exact(pair, position, axis)
    }

    if position[cut_axis] == cut
        and lines.has(moved(position, axis, 0))
        and history.outcomes.has(moved(position, cut_axis, cut + 1)) {
      values.add(position[axis])
    }
  }

  values
}

// Whether a position is on the line of a pair's lower point just if it's that point carried, and
// the step up from it is then the upper point carried.
spec fn is_line_exact(pair: Pair, position: [Int], axis: Int) -> Bool {
  lower = pair.lower.point.position
  if position.size == lower.size and 0 <= axis < lower.size and axis != pair.axis {
    is_on_line = position.with_item_at(axis, 0) == lower.with_item_at(axis, 0)
    is_on_line == (position == lower.with_item_at(axis, position[axis]))
      and if is_on_line {
        position.with_item_at(pair.axis, lower[pair.axis] + 1)
          == pair.upper.point.position.with_item_at(axis, position[axis])
      }
  }
}

proof fn line_is_exact(pair: Pair, position: [Int], axis: Int) {
  claim is_line_exact(pair, position, axis)
}

spec fn are_all_at(history: History, pairs: [Pair], axis: Int, cut: Int) -> Bool {
  every pair in pairs {
    history.has(pair.lower) and pair.axis == axis and pair.lower.point.position[axis] == cut
  }
}
