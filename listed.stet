// The points that a plan lists, checked against the inputs and placed in their space.

import ./space { Input, Position, Space, moved }

// What a listed point gives for one input. Each case starts with the input's name.
pub type InputValue = integer(Text, Int) | category(Text, Text)

internal fn InputValue.input(self) -> Text {
  match self {
    :integer(input, _) | :category(input, _) => input
  }
}

pub data BadPoint {
  // The point's place in the plan's list, counting from 1.
  place: Int,
  input: Text,
  flaw: PointFlaw,
}

pub type PointFlaw =
  | left_out
  | given_twice
  | unknown_input
  | not_an_integer
  | not_a_category
  | out_of_range(Int)
  | unknown_category(Text)

BadPoint is Shown {
  fn text(self) -> Text {
    reason = match @flaw {
      :left_out => "it has no value for {@input}"
      :given_twice => "it gives {@input} twice"
      :unknown_input => "no input is named {@input}"
      :not_an_integer => "the input {@input} isn't an integer"
      :not_a_category => "the input {@input} isn't a category"
      :out_of_range(number) => "{number} is outside the range of {@input}"
      :unknown_category(name) => "{name} isn't one of the categories of {@input}"
    }

    "can't try point {@place}: {reason}"
  }
}

internal fn positions_of(space: Space, points: [List<InputValue>]) -> List<Position>
    fails BadPoint {
  var positions = List<Position>()
  for index, point in points { positions.push(position_of(space, point, index + 1)) }

  positions
}

fn position_of(space: Space, point: [InputValue], place: Int) -> Position fails BadPoint {
  var by_axis = Map<Int, Int>()
  for given in point {
    input = given.input()
    axis = space.axis_named(input) else fail BadPoint { place, input, flaw: :unknown_input }
    if by_axis.has(axis) { fail BadPoint { place, input, flaw: :given_twice } }
    by_axis[axis] = value_of(space.inputs[axis], given) catch flaw {
      fail BadPoint { place, input, flaw }
    }
  }

  var position = Position()
  for axis, input in space.inputs {
    position.push(by_axis.get(axis)
      else fail BadPoint { place, input: input.name, flaw: :left_out })
  }

  position
}

// A value that the input doesn't have is refused, since the point may be neither tried nor skipped.
fn value_of(input: Input, given: InputValue) -> Int fails PointFlaw {
  match given {
    :integer(_, number) => {
      if input.is_category() { fail :not_an_integer }
      if not input.range().has(number) { fail :out_of_range(number) }
      number
    }
    :category(_, name) => {
      :categories(names) = input.domain else fail :not_a_category
      names.find(name) else fail :unknown_category(name)
    }
  }
}

// Puts the points ahead of some other probes, each followed by its neighbors. A position is only
// kept where it first appears.
internal fn ahead_of(space: Space, points: [Position], others: [Position]) -> List<Position> {
  var positions = Set<Position>()
  for point in points { positions.extend(with_neighbors(space, point)) }

  positions.extend(others)
  positions.keys()
}

internal fn with_neighbors(space: Space, point: Position) -> List<Position> {
  var positions: List<Position> = [point]
  for axis, input in space.inputs {
    :integers(low, high) = input.domain else continue
    value = point[axis]
    if value > low { positions.push(moved(point, axis, value - 1)) }
    if value < high { positions.push(moved(point, axis, value + 1)) }
  }

  positions
}
