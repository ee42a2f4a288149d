// The part of a space that meets a threshold's or a row's conditions.

import ./conditions { Condition, Flaw }
import ./promises { is_in_scope, permits }
import ./space { Input, Position, Space }
import ./values { Values }

// For each axis, the values that meet the conditions.
internal type Scope { internal readonly by_axis: List<Values> }

// Fails with the flaw of the first condition that has one. A threshold with a value passes its own
// input as barred, since it can't have a condition on that.
internal fn Scope.new(space: Space, conditions: [Condition], barred: Text? = none) -> Scope
    fails Flaw {
  claim if succeeds { result.is_of(space.inputs, conditions) }
  claim if succeeds {
    every axis, input in space.inputs { result.by_axis[axis].suits(input) }
  }

  claim if succeeds {
    every condition in conditions { condition.is_ordered() and condition.input() != barred }
  }

  var by_axis = space.inputs.map(Values.of_input)
  for done, condition in conditions {
    invariant are_in_scope(by_axis, space.inputs, conditions[..done])
    invariant every earlier in conditions[..done] { earlier.is_ordered() }

    if condition.input() == barred { fail :condition_on_itself }
    restrict(edit by_axis, space, condition)
  }

  Scope { by_axis }
}

// Leaves each axis with just the values that meet one more condition.
fn restrict(edit by_axis: List<Values>, space: Space, condition: Condition) fails Flaw {
  proved require by_axis.size == space.inputs.size
  claim if succeeds {
    by_axis.size == space.inputs.size and every axis, input in space.inputs {
      (if not (old by_axis)[axis].is_empty() { not by_axis[axis].is_empty() })
        and (if (old by_axis)[axis].suits(input) { by_axis[axis].suits(input) })
        and every value: Int {
          by_axis[axis].has(value)
            == ((old by_axis)[axis].has(value) and permits(condition, input, value))
        }
    }
  }

  name = condition.input()
  limited = space.axis_named(name) else fail :unknown_input(name)
  by_axis[limited].limit(space.inputs[limited], condition)
  if by_axis[limited].is_empty() { fail :never_applies }
}

// Whether a scope has just the values that meet some conditions, and has some of every input.
internal spec fn Scope.is_of(self, inputs: [Input], conditions: [Condition]) -> Bool {
  are_in_scope(@by_axis, inputs, conditions) and every values in @by_axis { not values.is_empty() }
}

spec fn are_in_scope(by_axis: [Values], inputs: [Input], conditions: [Condition]) -> Bool {
  by_axis.size == inputs.size and every axis in 0..inputs.size {
    every value: Int {
      by_axis[axis].has(value) == is_in_scope(conditions, inputs[axis], value)
    }
  }
}

internal fn Scope.admits(self, position: Position) -> Bool {
  every axis in 0..position.size { @by_axis[axis].has(position[axis]) }
}

// What `admits` returns. Proofs use this, since it has a value for a position of any size.
internal spec fn Scope.holds(self, position: [Int]) -> Bool {
  position.size == @by_axis.size and every axis, values in @by_axis { values.has(position[axis]) }
}

// Where the other inputs are held for the promised probes.
internal fn Scope.typical(self) -> Position {
  claim if every values in @by_axis { not values.is_empty() } { result == @base() }

  @by_axis.map(values => values.typical())
}

// What `typical` returns, for proofs.
internal spec fn Scope.base(self) -> [Int] { @by_axis.map(values => values.held_at()) }

internal fn Scope.overlaps(self, other: Scope) -> Bool {
  claim every position: Position {
    if @holds(position) and other.holds(position) { result }
  }

  every axis, values in @by_axis { values.overlaps(other.by_axis[axis]) }
}

// The part of this scope that's one step from another, which it must not overlap.
internal fn Scope.border_with(self, other: Scope) -> Scope? {
  var border =
    List.filled_by(@by_axis.size, axis => @by_axis[axis].intersection(other.by_axis[axis]))
  axis = border.find_where(values => values.is_empty()) else panic("the scopes don't overlap")
  border[axis] = @by_axis[axis].intersection(other.by_axis[axis].within_a_step())
  if border.any(values => values.is_empty()) { none } else { Scope { by_axis: border } }
}
