// Thresholds that have been checked against the inputs, and placed in their space.

import ./conditions { Flaw }
import ./probes { Pair }
import ./promises { applies_at, covers_from }
import ./scopes { Scope }
import ./space { Input, Position, Space, moved }
import ./thresholds { Threshold }
import ./values { Values }

internal type Target {
  internal readonly threshold: Threshold,
  internal readonly axis: Int,
  internal readonly scope: Scope,
  // If its input is a category, how many of the steps before each one meet the conditions.
  internal readonly steps_before: List<Int>,
}

pub data BadThreshold { threshold: Threshold, flaw: Flaw }

BadThreshold is Shown {
  fn text(self) -> Text { "can't check \"{@threshold}\": {@flaw.reason()}" }
}

internal fn Target.new(space: Space, threshold: Threshold) -> Target fails BadThreshold {
  claim if succeeds { result.threshold == threshold and result.is_in(space) }

  place(space, threshold) catch flaw { fail BadThreshold { threshold, flaw } }
}

fn place(space: Space, threshold: Threshold) -> Target fails Flaw {
  claim if succeeds { result.threshold == threshold and result.is_in(space) }

  axis = space.axis_named(threshold.input) else fail :unknown_input(threshold.input)
  has_value = threshold.value() is not none
  if has_value and space.inputs[axis].is_category() { fail :not_an_integer(threshold.input) }

  scope = Scope(space, threshold.conditions, barred: if has_value { threshold.input } else { none })
  steps_before = count_steps(space.inputs[axis], scope.by_axis[axis])
  Target { threshold, axis, scope, steps_before }
}

fn count_steps(input: Input, values: Values) -> List<Int> {
  :categories(names) = input.domain else return []
  var counts = List<Int>(), count = 0
  for category in 0..names.size {
    counts.push(count)
    if values.has(category) and values.has(category + 1) { count += 1 }
  }

  counts
}

// Whether a target's axis and scope say just what its threshold does.
internal spec fn Target.is_in(self, space: Space) -> Bool {
  space.inputs.find_where(input => input.name == @threshold.input) == @axis
    and @scope.is_of(space.inputs, @threshold.conditions)
    and (@threshold.rule is :any_change or not space.inputs[@axis].is_category())
    and (@threshold.rule is :any_change
      or every condition in @threshold.conditions { condition.input() != @threshold.input })
}

// The probes that are promised for all the thresholds. Those that are close together may share
// some.
internal fn promised_probes(space: Space, targets: [Target]) -> List<Position> {
  proved require every target in targets { target.is_in(space) }
  claim every target in targets { target.is_covered_by(result, space) }
  claim result.size <= 3 * targets.size

  var positions = Set<Position>()
  for done, target in targets {
    invariant positions.size <= 3 * done
    invariant every earlier in targets[..done] { earlier.is_covered_by(positions.keys(), space) }

    positions.extend(target.promised(space))
  }

  positions.keys()
}

internal spec fn Target.is_covered_by(self, positions: [Position], space: Space) -> Bool {
  covers_from(@scope.base(), positions, space.inputs, @threshold)
}

// The probes that are promised for a threshold: its value and both sides, where the range allows.
fn Target.promised(self, space: Space) -> List<Position> {
  proved require @is_in(space)
  claim @is_covered_by(result, space) and result.size <= 3

  value = @threshold.value() else return []
  range = space.range(@axis)
  base = @scope.typical()

  var positions = List<Position>()
  for offset in [-1, 0, 1] {
    if value.checked_add(offset) is some(tried) and range.has(tried) {
      positions.push(moved(base, @axis, tried))
    }
  }

  positions
}

// The cut that the documentation claims. It may be outside the input's range, and even an Int's.
internal fn Target.cut(self) -> i128? {
  match @threshold.rule {
    :at_least(value) => i128(value) - 1
    :at_most(value) => i128(value)
    :any_change => none
  }
}

// The claimed cut, if both of its sides are in range.
internal fn Target.reachable_cut(self, space: Space) -> Int? {
  cut = try @cut()
  range = space.range(@axis)
  if range.low <= cut < range.high { Int(cut) } else { none }
}

// Whether a pair is a change that this threshold claims.
internal fn Target.documents(self, pair: Pair) -> Bool {
  spec space = pair.lower.point.space

  claim if @is_in(space) { result == pair.is_mentioned_by(space.inputs, @threshold) }

  // Both points have to meet the conditions.
  proof admits_where_it_applies(self, space, pair.lower.point.position)
  proof admits_where_it_applies(self, space, pair.upper.point.position)
  (if @cut() is some(cut) { pair.cut() == cut } else { true }) and @applies_to(pair)
}

// Whether a pair lies just at this threshold's value. One with no value may document a pair, but
// it states none.
internal fn Target.states(self, pair: Pair) -> Bool { @cut() is not none and @documents(pair) }

// Whether a pair varies this threshold's input, and meets its conditions.
fn Target.applies_to(self, pair: Pair) -> Bool {
  pair.axis == @axis
    and @scope.admits(pair.lower.point.position)
    and @scope.admits(pair.upper.point.position)
}

proof fn admits_where_it_applies(target: Target, space: Space, position: Position) {
  claim if target.is_in(space) and position.size == space.inputs.size {
    target.scope.admits(position) == applies_at(space.inputs, target.threshold, position)
  }
}

// How far above the claimed cut a pair is, if the threshold applies to it, and it's off by at least
// one step and at most max_shift.
internal fn Target.miss(self, pair: Pair, max_shift: Size) -> Int? {
  offset = pair.cut() - try @cut()
  if 1 <= offset.abs() <= max_shift and @applies_to(pair) { Int(offset) } else { none }
}
