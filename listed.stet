// The points that a plan lists, checked against the inputs and placed in their space.

import ./promises { has_no_repeat, spells_out, stands_for, surrounds }
import ./space { Input, Position, Space, moved }

// What a listed point gives for one input. Each case starts with the input's name.
pub type InputValue = integer(Text, Int) | category(Text, Text)

internal fn InputValue.input(self) -> Text {
  match self {
    :integer(input, _) | :category(input, _) => input
  }
}

pub data BadPoint {
  // The point's place in the plan's list, counting from 1.
  place: Int,
  input: Text,
  flaw: PointFlaw,
}

pub type PointFlaw =
  | left_out
  | given_twice
  | unknown_input
  | not_an_integer
  | not_a_category
  | out_of_range(Int)
  | unknown_category(Text)

BadPoint is Shown {
  fn text(self) -> Text {
    reason = match @flaw {
      :left_out => "it has no value for {@input}"
      :given_twice => "it gives {@input} twice"
      :unknown_input => "no input is named {@input}"
      :not_an_integer => "the input {@input} isn't an integer"
      :not_a_category => "the input {@input} isn't a category"
      :out_of_range(number) => "{number} is outside the range of {@input}"
      :unknown_category(name) => "{name} isn't one of the categories of {@input}"
    }

    "can't try point {@place}: {reason}"
  }
}

internal fn positions_of(space: Space, points: [List<InputValue>]) -> List<Position>
    fails BadPoint {
  claim if succeeds {
    result.size == points.size
      and every index, point in points { spells_out(space.inputs, point, result[index]) }
  }

  var positions = List<Position>()
  for index, point in points { positions.push(position_of(space, point, index + 1)) }

  positions
}

fn position_of(space: Space, point: [InputValue], place: Int) -> Position fails BadPoint {
  claim if succeeds { spells_out(space.inputs, point, result) }

  var by_axis = Map<Int, Int>()
  for done, given in point {
    invariant has_no_repeat(point[..done].map(earlier => earlier.input()))
    invariant are_placed(point[..done], space.inputs, by_axis)

    input = given.input()
    axis = space.axis_named(input) else fail BadPoint { place, input, flaw: :unknown_input }
    if by_axis.has(axis) { fail BadPoint { place, input, flaw: :given_twice } }
    by_axis[axis] = value_of(space.inputs[axis], given) catch flaw {
      fail BadPoint { place, input, flaw }
    }
  }

  var position = Position()
  for axis, input in space.inputs {
    invariant position.size == axis and every done, value in position { by_axis.get(done) == value }

    position.push(by_axis.get(axis)
      else fail BadPoint { place, input: input.name, flaw: :left_out })
  }

  position
}

// Whether a map has just the values that were given, each under its input's axis.
spec fn are_placed(values: [InputValue], inputs: [Input], by_axis: Map<Int, Int>) -> Bool {
  (every axis, input in inputs {
    if by_axis.get(axis) is some(value) {
      any given in values { stands_for(given, input, value) }
    }
  })
    and every given in values {
      any axis, input in inputs {
        by_axis.get(axis) is some(value) and stands_for(given, input, value)
      }
    }
}

// A value that the input doesn't have is refused, since the point may be neither tried nor skipped.
fn value_of(input: Input, given: InputValue) -> Int fails PointFlaw {
  proved require given.input() == input.name
  claim if succeeds { stands_for(given, input, result) }

  match given {
    :integer(_, number) => {
      if input.is_category() { fail :not_an_integer }
      if not input.range().has(number) { fail :out_of_range(number) }
      number
    }
    :category(_, name) => {
      :categories(names) = input.domain else fail :not_a_category
      names.find(name) else fail :unknown_category(name)
    }
  }
}

// Puts the points ahead of some other probes, each followed by its neighbors. A position is only
// kept where it first appears.
internal fn ahead_of(space: Space, points: [Position], others: [Position]) -> List<Position> {
  claim every point in points { surrounds(result, space.inputs, point) }
  claim every other in others { result.has(other) }
  claim result.size <= others.size + points.size * most_for_a_point(space.inputs)

  var positions = Set<Position>()
  for done, point in points {
    invariant every earlier in points[..done] { surrounds(positions.keys(), space.inputs, earlier) }
    invariant positions.size <= done * most_for_a_point(space.inputs)

    positions.extend(with_neighbors(space, point))
  }

  positions.extend(others)
  positions.keys()
}

internal fn with_neighbors(space: Space, point: Position) -> List<Position> {
  claim surrounds(result, space.inputs, point)
  claim result.size <= most_for_a_point(space.inputs)

  var positions: List<Position> = [point]
  for axis, input in space.inputs {
    invariant positions.size <= most_for_a_point(space.inputs[..axis])

    :integers(low, high) = input.domain else continue
    value = point[axis]
    if value > low { positions.push(moved(point, axis, value - 1)) }
    if value < high { positions.push(moved(point, axis, value + 1)) }
  }

  positions
}

spec fn most_for_a_point(inputs: [Input]) -> Int {
  1 + 2 * inputs.count(input => not input.is_category())
}
