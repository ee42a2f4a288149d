// The words that the claims use. They are written from SPEC.md, and call none of the search's code.

import ./space { Input }

internal spec fn is_allowed(input: Input, value: Int) -> Bool {
  match input.domain {
    :integers(low, high) => low <= value <= high
    :categories(names) => 0 <= value < names.size
  }
}

internal spec fn is_within(inputs: [Input], position: [Int]) -> Bool {
  position.size == inputs.size
    and every axis in 0..inputs.size { is_allowed(inputs[axis], position[axis]) }
}

// Whether upper is one step above lower on this axis, and the same on every other.
internal spec fn is_one_step(lower: [Int], upper: [Int], axis: Int) -> Bool {
  lower.size == upper.size
    and 0 <= axis < lower.size
    and upper[axis] == lower[axis] + 1
    and every other in 0..lower.size { other == axis or upper[other] == lower[other] }
}
