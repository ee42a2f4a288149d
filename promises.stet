// The words that the claims use. They are written from SPEC.md and NOTES.md, and call none of the
// search's code.

import ./conditions { Condition }
import ./listed { InputValue }
import ./rows { Row }
import ./space { Input }
import ./thresholds { Threshold }

internal spec fn is_allowed(input: Input, value: Int) -> Bool {
  match input.domain {
    :integers(low, high) => low <= value <= high
    :categories(names) => 0 <= value < names.size
  }
}

internal spec fn is_within(inputs: [Input], position: [Int]) -> Bool {
  position.size == inputs.size
    and every axis in 0..inputs.size { is_allowed(inputs[axis], position[axis]) }
}

// Whether a name picks out one input, and one of its categories.
internal spec fn is_unambiguous(inputs: [Input]) -> Bool {
  has_no_repeat(inputs.map(input => input.name)) and every input in inputs {
    if input.domain is :categories(names) { has_no_repeat(names) }
  }
}

internal spec fn has_no_repeat(names: [Text]) -> Bool {
  every later in 0..names.size {
    every earlier in 0..later { names[earlier] != names[later] }
  }
}

// Whether upper is one step above lower on this axis, and the same on every other.
internal spec fn is_one_step(lower: [Int], upper: [Int], axis: Int) -> Bool {
  lower.size == upper.size
    and 0 <= axis < lower.size
    and upper[axis] == lower[axis] + 1
    and every other in 0..lower.size { other == axis or upper[other] == lower[other] }
}

// Whether a condition lets an input have a value, as any condition on another input does.
internal spec fn permits(condition: Condition, input: Input, value: Int) -> Bool {
  match condition {
    :between(name, low, high) => name != input.name or low <= value <= high
    :among(name, wanted) => name != input.name or {
      input.domain is :categories(names) and 0 <= value < names.size and wanted.has(names[value])
    }
  }
}

internal spec fn is_in_scope(conditions: [Condition], input: Input, value: Int) -> Bool {
  is_allowed(input, value) and every condition in conditions { permits(condition, input, value) }
}

// Whether a position is in range, and meets all of a threshold's conditions.
internal spec fn applies_at(inputs: [Input], threshold: Threshold, position: [Int]) -> Bool {
  position.size == inputs.size and every axis in 0..inputs.size {
    is_in_scope(threshold.conditions, inputs[axis], position[axis])
  }
}

// Whether a threshold says that the answer changes on the step from lower to upper on this axis.
internal spec fn mentions(
  inputs: [Input],
  threshold: Threshold,
  lower: [Int],
  upper: [Int],
  axis: Int,
) -> Bool {
  0 <= axis < inputs.size
    and inputs[axis].name == threshold.input
    and applies_at(inputs, threshold, lower)
    and applies_at(inputs, threshold, upper)
    and match threshold.rule {
      :at_least(stated) => upper[axis] == stated
      :at_most(stated) => lower[axis] == stated
      :any_change => true
    }
}

// Whether two positions are on opposite sides of a threshold's value, or if it has none, differ in
// its input. Its conditions play no part.
internal spec fn lies_between(inputs: [Input], threshold: Threshold, a: [Int], b: [Int]) -> Bool {
  a.size == inputs.size and b.size == inputs.size and any axis, input in inputs {
    input.name == threshold.input and match threshold.rule {
      :at_least(stated) => (a[axis] >= stated) != (b[axis] >= stated)
      :at_most(stated) => (a[axis] <= stated) != (b[axis] <= stated)
      :any_change => a[axis] != b[axis]
    }
  }
}

// Whether a threshold gives no reason for the answers at two positions to differ. They meet the
// same of its conditions, and either it doesn't apply to them or it isn't between them.
internal spec fn treats_alike(inputs: [Input], threshold: Threshold, a: [Int], b: [Int]) -> Bool {
  conditions = threshold.conditions

  a.size == inputs.size
    and b.size == inputs.size
    and (every axis, input in inputs {
      is_in_scope(conditions, input, a[axis]) == is_in_scope(conditions, input, b[axis])
    })
    and ((any axis, input in inputs {
      input.name != threshold.input and not is_in_scope(conditions, input, a[axis])
    }) or not lies_between(inputs, threshold, a, b))
}

// Whether this value on this axis is a threshold's own or one beside it, and the range allows it.
internal spec fn must_try(inputs: [Input], threshold: Threshold, axis: Int, value: Int) -> Bool {
  inputs.find_where(input => input.name == threshold.input) == axis
    and is_allowed(inputs[axis], value)
    and match threshold.rule {
      :at_least(stated) | :at_most(stated) => stated - 1 <= value <= stated + 1
      :any_change => false
    }
}

// Whether some positions try all that they must for a threshold. Those meet its conditions, and are
// the same as the base in every other input.
internal spec fn covers_from(
  base: [Int],
  positions: [List<Int>],
  inputs: [Input],
  threshold: Threshold,
) -> Bool {
  base.size == inputs.size and every axis: Int {
    every value: Int {
      if must_try(inputs, threshold, axis, value) {
        applies_at(inputs, threshold, base.with_item_at(axis, value))
          and positions.has(base.with_item_at(axis, value))
      }
    }
  }
}

// Whether a position is in range, and meets all of a row's conditions.
internal spec fn meets(inputs: [Input], row: Row, position: [Int]) -> Bool {
  position.size == inputs.size
    and every axis in 0..inputs.size { is_in_scope(row.conditions, inputs[axis], position[axis]) }
}

// Whether a table states two different outcomes for two positions.
internal spec fn tells_apart(inputs: [Input], rows: [Row], a: [Int], b: [Int]) -> Bool {
  any first in rows {
    meets(inputs, first, a)
      and any second in rows { meets(inputs, second, b) and first.outcome != second.outcome }
  }
}

// Whether some row's condition starts or stops on the step up from this value of an input.
internal spec fn starts_or_stops(rows: [Row], input: Input, value: Int) -> Bool {
  any row in rows {
    any condition in row.conditions {
      permits(condition, input, value) != permits(condition, input, value + 1)
    }
  }
}

// Whether some row's condition starts or stops between two positions. One does if only one of them
// meets it.
internal spec fn divides(inputs: [Input], rows: [Row], a: [Int], b: [Int]) -> Bool {
  a.size == inputs.size and b.size == inputs.size and any axis, input in inputs {
    any value: Int {
      (value < a[axis]) != (value < b[axis]) and starts_or_stops(rows, input, value)
    }
  }
}

// Whether a row states another outcome for a position.
internal spec fn rules_out(inputs: [Input], row: Row, position: [Int], outcome: Str) -> Bool {
  meets(inputs, row, position) and outcome != row.outcome
}

// Whether no position meets two rows with different outcomes.
internal spec fn is_consistent(inputs: [Input], rows: [Row]) -> Bool {
  every first in rows {
    every second in rows {
      every position: List<Int> {
        if meets(inputs, first, position) and meets(inputs, second, position) {
          first.outcome == second.outcome
        }
      }
    }
  }
}

// Whether this is the least or greatest value that a row allows, of an integer input that it has a
// condition on.
internal spec fn is_end(inputs: [Input], row: Row, axis: Int, value: Int) -> Bool {
  inputs.get(axis) is some(input)
    and input.domain is :integers(_, _)
    and (any condition in row.conditions { condition.input() == input.name })
    and is_in_scope(row.conditions, input, value)
    and not (is_in_scope(row.conditions, input, value - 1)
      and is_in_scope(row.conditions, input, value + 1))
}

// Whether this value on this axis is a row's end or just outside one, and the range allows it.
internal spec fn is_at_end(inputs: [Input], row: Row, axis: Int, value: Int) -> Bool {
  is_end(inputs, row, axis, value)
    or (inputs.get(axis) is some(input)
      and is_allowed(input, value)
      and not is_in_scope(row.conditions, input, value)
      and (is_end(inputs, row, axis, value - 1) or is_end(inputs, row, axis, value + 1)))
}

// Whether some positions try a row, at each end and just outside it. The base meets the row, and
// those are the same as it in every other input.
internal spec fn covers_row_from(
  base: [Int],
  positions: [List<Int>],
  inputs: [Input],
  row: Row,
) -> Bool {
  meets(inputs, row, base)
    and (any position in positions { meets(inputs, row, position) })
    and every axis: Int {
      every value: Int {
        if is_at_end(inputs, row, axis, value) { positions.has(base.with_item_at(axis, value)) }
      }
    }
}

// Whether a listed point's value names this input, is of its kind, and is this value of it.
internal spec fn stands_for(given: InputValue, input: Input, value: Int) -> Bool {
  match given {
    :integer(name, number) =>
      name == input.name and input.domain is :integers(_, _) and number == value
    :category(name, category) =>
      name == input.name and input.domain is :categories(names) and names.get(value) == category
  }
}

// Whether a listed point gives each of a position's values once, and nothing else.
internal spec fn spells_out(inputs: [Input], point: [InputValue], position: [Int]) -> Bool {
  position.size == inputs.size
    and has_no_repeat(point.map(given => given.input()))
    and (every axis, input in inputs {
      any given in point { stands_for(given, input, position[axis]) }
    })
    and every given in point {
      any axis, input in inputs { stands_for(given, input, position[axis]) }
    }
}

// Whether this value of an integer input is one below or above a position's, and is in range.
internal spec fn is_beside(inputs: [Input], position: [Int], axis: Int, value: Int) -> Bool {
  inputs.get(axis) is some(input)
    and input.domain is :integers(_, _)
    and is_allowed(input, value)
    and position.get(axis) is some(own)
    and (value == own - 1 or value == own + 1)
}

// Whether some positions include a point and each of its neighbors.
internal spec fn surrounds(positions: [List<Int>], inputs: [Input], point: List<Int>) -> Bool {
  positions.has(point) and every axis: Int {
    every value: Int {
      if is_beside(inputs, point, axis, value) { positions.has(point.with_item_at(axis, value)) }
    }
  }
}
