// The inputs of a function, and the points that they span.

import ./promises { has_no_repeat, is_unambiguous, is_within }

// One input of the function that is being probed.
pub type Input { pub readonly name: Text, pub readonly domain: Domain }

pub type Domain = integers(Int, Int) | categories(List<Text>)

// An input that takes each integer from low to high, including both.
pub fn Input.integer(take name: Text, low: Int, high: Int) -> Input {
  Input { name, domain: :integers(low, high) }
}

// An input that takes one of some names. A step is a move to the next one in the list.
pub fn Input.category(take name: Text, take categories: List<Text>) -> Input {
  Input { name, domain: :categories(categories) }
}

pub fn Input.is_category(self) -> Bool { @domain is :categories(_) }

// Categories are numbered from 0, so that the search can treat every input as a range.
internal fn Input.range(self) -> Range {
  match @domain {
    :integers(low, high) => Range { low, high }
    :categories(names) => Range { low: 0, high: names.size - 1 }
  }
}

internal fn Input.value_text(self, value: Int) -> Text {
  match @domain {
    :integers(_, _) => "{value}"
    :categories(names) => names[value]
  }
}

// Includes both of its ends, and is empty if they are out of order.
internal data Range { low: Int, high: Int }

internal fn Range.has(self, value: Int) -> Bool { @low <= value <= @high }

internal fn Range.is_empty(self) -> Bool { @low > @high }

internal fn Range.intersection(self, other: Range) -> Range {
  Range { low: max(@low, other.low), high: min(@high, other.high) }
}

// Rounds down, so that it's below the high end of any range with two values or more.
internal fn Range.middle(self) -> Int { Int((i128(@low) + @high).floor_div(2)) }

// A value for each input, in the order that they were declared. An input's index is its axis.
internal type Position = List<Int>

internal fn moved(take position: Position, axis: Int, value: Int) -> Position {
  position[axis] = value
  position
}

pub type BadInput = repeated_name(Text) | no_values(Text) | repeated_category(Text, Text)

BadInput is Shown {
  fn text(self) -> Text {
    match self {
      :repeated_name(name) => "two inputs are named {name}"
      :no_values(name) => "the input {name} has no values"
      :repeated_category(name, category) => "the input {name} lists {category} twice"
    }
  }
}

// Every Point holds its Space, so the inputs are shared and not copied.
internal type Space { internal readonly inputs: Frozen<List<Input>> }
  claim is_unambiguous(@inputs)
  claim every input in @inputs { input.range().low <= input.range().high }

Space is Equal

internal fn Space.new(inputs: [Input]) -> Space fails BadInput {
  claim if succeeds { identical(result.inputs[..], inputs) }

  if first_repeat(inputs.map(input => input.name)) is some(name) { fail :repeated_name(name) }

  for input in inputs {
    if input.range().is_empty() { fail :no_values(input.name) }
    if input.domain is :categories(names) and first_repeat(names) is some(category) {
      fail :repeated_category(input.name, category)
    }
  }

  Space { inputs: Frozen.of(copy inputs) }
}

fn first_repeat(names: [Text]) -> Text? {
  claim (result is none) == has_no_repeat(names)

  var seen = Set<Text>()
  for done, name in names {
    invariant every other: Text { seen.has(other) == names[..done].has(other) }

    if not seen.add(name) { return name }
  }

  none
}

internal fn Space.axis_named(self, name: Str) -> Int? {
  @inputs.find_where(input => input.name == name)
}

internal fn Space.range(self, axis: Int) -> Range { @inputs[axis].range() }

internal fn Space.has(self, position: [Int]) -> Bool {
  position.size == @inputs.size
    and every axis in 0..position.size { @range(axis).has(position[axis]) }
}

// The number of points, or none if that doesn't fit in an Int.
internal fn Space.point_count(self) -> Int? {
  var count = 1
  for input in @inputs {
    steps = try input.range().high.checked_sub(input.range().low)
    count = try count.checked_mul(try steps.checked_add(1))
  }

  count
}

internal fn Space.first(self) -> Position { @inputs.map(input => input.range().low) }

// Counts like an odometer, and returns none after the last position.
internal fn Space.after(self, take position: Position) -> Position? {
  for axis in reverse 0..position.size {
    if position[axis] < @range(axis).high {
      position[axis] += 1
      return position
    }

    position[axis] = @range(axis).low
  }

  none
}

// The arguments for one call of the function.
pub type Point { internal readonly space: Space, internal readonly position: Position }
  claim is_within(@space.inputs, @position)

Point is Equal

internal fn Point.new(take space: Space, take position: Position) -> Point {
  require space.has(position)

  Point { space, position }
}

// Whether a point has just these inputs, and is inside their ranges.
internal spec fn Point.is_in(self, inputs: [Input]) -> Bool {
  identical(@space.inputs[..], inputs) and is_within(inputs, @position)
}

// Returns the value of an integer input. It's a mistake to ask for one that wasn't declared.
pub fn Point.integer(self, name: Str) -> Int {
  require @space.inputs.any(input => input.name == name and not input.is_category())
  claim every axis, input in @space.inputs {
    if input.name == name {
      result == @position[axis] and input.domain is :integers(low, high) and low <= result <= high
    }
  }

  @position[@axis_named(name)]
}

// Returns the value of a categorical input. It's a mistake to ask for one that wasn't declared.
pub fn Point.category(self, name: Str) -> Text {
  require @space.inputs.any(input => input.name == name and input.is_category())
  claim every axis, input in @space.inputs {
    if input.name == name {
      input.domain is :categories(names) and result == names[@position[axis]]
    }
  }

  axis = @axis_named(name)
  @space.inputs[axis].value_text(@position[axis])
}

fn Point.axis_named(self, name: Str) -> Int {
  @space.axis_named(name) else panic("the input was declared")
}

Point is Shown {
  fn text(self) -> Text {
    var parts = List<Text>()
    for axis, input in @space.inputs {
      parts.push("{input.name} = {input.value_text(@position[axis])}")
    }

    parts.join(", ")
  }
}
