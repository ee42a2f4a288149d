// Which side of a threshold a position is on. The sides of all the thresholds make up its region.

import ./promises { lies_between, treats_alike }
import ./space { Input, Position, Space }
import ./targets { Target }

// Where a position lies, as far as one threshold is concerned.
internal type Side =
  // It fails the conditions on this other axis.
  | excluded_by(Int)
  | below
  | above
  // The threshold has no value, so any step within its conditions may change the answer.
  | at(Int)

// Whether a threshold's conditions on other inputs are heeded, or it's taken to hold everywhere.
internal type Reach = as_stated | everywhere

// Whether a threshold with this reach gives no reason for the answers at two positions to differ.
internal spec fn is_silent_on(
  target: Target,
  reach: Reach,
  inputs: [Input],
  a: [Int],
  b: [Int],
) -> Bool {
  match reach {
    :as_stated => treats_alike(inputs, target.threshold, a, b)
    :everywhere => a.size == inputs.size
      and b.size == inputs.size
      and not lies_between(inputs, target.threshold, a, b)
  }
}

// If two positions are on the same side, with either reach, then going from one to the other an
// input at a time never takes a step that this threshold documents.
internal fn side_of(target: Target, reach: Reach, position: Position) -> Side {
  proved require position.size == target.scope.by_axis.size and 0 <= target.axis < position.size
  claim result == side_at(target, reach, position)

  if reach is :as_stated {
    for axis, value in position {
      if axis != target.axis and not target.scope.by_axis[axis].has(value) {
        return :excluded_by(axis)
      }
    }
  }

  value = position[target.axis]
  if target.cut() is some(cut) {
    return if value <= cut { :below } else { :above }
  }

  match target.scope.by_axis[target.axis] {
    :integers(range) => :at(value.clamp(range.low, range.high))
    :categories(_) => :at(target.steps_before[value])
  }
}

// What `side_of` returns. Proofs use this, since it has a value for every position.
internal spec fn side_at(target: Target, reach: Reach, position: Position) -> Side {
  if position.size != target.scope.by_axis.size or not (0 <= target.axis < position.size) {
    return :below
  }

  if reach is :as_stated
      and range_list(0, position.size).find_where(axis => excludes(target, position, axis))
        is some(axis) {
    return :excluded_by(axis)
  }

  value = position[target.axis]
  if target.cut() is some(cut) {
    return if value <= cut { :below } else { :above }
  }

  if target.scope.by_axis[target.axis] is :integers(range) {
    :at(min(max(value, range.low), range.high))
  } else {
    :at(target.steps_before.get(value) else 0)
  }
}

spec fn excludes(target: Target, position: [Int], axis: Int) -> Bool {
  axis != target.axis
    and target.scope.by_axis.get(axis) is some(values)
    and position.get(axis) is some(value)
    and not values.has(value)
}

internal proof fn alike_share_a_side(
  space: Space,
  target: Target,
  reach: Reach,
  a: Position,
  b: Position,
) {
  require target.is_in(space), is_silent_on(target, reach, space.inputs, a, b)
  claim side_at(target, reach, a) == side_at(target, reach, b)

  if reach is :as_stated {
    prove every axis in 0..a.size { excludes(target, a, axis) == excludes(target, b, axis) }
  }
}
