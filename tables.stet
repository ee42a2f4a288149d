// Rows that have been checked against the inputs and each other, and placed in their space.

import ./probes { Pair }
import ./rows { Row }
import ./space { Input, Position, Space, moved }
import ./targets { Flaw, Values, narrow }
import ./thresholds { Condition }

internal type Table {
  internal readonly rows: List<PlacedRow>,
  // For each axis, the cuts where some row's condition starts or stops.
  cuts: List<List<Int>>,
}

internal type PlacedRow {
  internal readonly row: Row,
  // For each axis, the values that meet the row's conditions.
  internal readonly scope: List<Values>,
  internal readonly ends: List<End>,
}

// The least or greatest value that a row allows, of an integer input that it has a condition on.
internal data End { axis: Int, value: Int }

pub data BadRow { row: Row, flaw: Flaw }

BadRow is Shown {
  fn text(self) -> Text { "can't check the row \"{@row}\": {@flaw.reason()}" }
}

// Some point meets both rows, and they have different outcomes. They are in the plan's order.
pub data ConflictingRows { first: Row, second: Row }

ConflictingRows is Shown {
  fn text(self) -> Text {
    "the rows \"{@first}\" and \"{@second}\" give different outcomes for the same point"
  }
}

internal fn Table.new(space: Space, rows: [Row]) -> Table fails BadRow | ConflictingRows {
  placed = rows.map(row => place(space, row) catch flaw { fail BadRow { row, flaw } })
  for index, later in placed {
    for earlier in placed[..index] {
      if earlier.overlaps(later) and earlier.row.outcome != later.row.outcome {
        fail ConflictingRows { first: earlier.row, second: later.row }
      }
    }
  }

  Table { rows: placed, cuts: space.inputs.map(input => cuts_in(input, rows)) }
}

fn cuts_in(input: Input, rows: [Row]) -> List<Int> {
  var cuts = Set<Int>()
  for row in rows {
    for condition in row.conditions {
      if condition.input() == input.name { cuts.extend(starts_and_stops(input, condition)) }
    }
  }

  cuts.keys()
}

// The cuts where a condition on this input starts or stops. Some value has to meet it.
fn starts_and_stops(input: Input, condition: Condition) -> List<Int> {
  match condition {
    :between(_, low, high) => if low > input.range().low { [low - 1, high] } else { [high] }
    :among(_, wanted) => {
      :categories(names) = input.domain else panic("the row was placed")
      named = Set.of(wanted)
      cuts = List.filled_by(names.size - 1, cut => cut)
      cuts.filter(cut => named.has(names[cut]) != named.has(names[cut + 1]))
    }
  }
}

fn place(space: Space, row: Row) -> PlacedRow fails Flaw {
  var scope = space.inputs.map(Values.of_input)
  for condition in row.conditions { narrow(edit scope, space, condition) }

  var ends = List<End>()
  for axis, input in space.inputs {
    if scope[axis] is :integers(range)
        and row.conditions.any(condition => condition.input() == input.name) {
      ends.append([End { axis, value: range.low }, End { axis, value: range.high }])
    }
  }

  PlacedRow { row, scope, ends }
}

internal fn PlacedRow.admits(self, position: Position) -> Bool {
  every axis in 0..position.size { @scope[axis].has(position[axis]) }
}

fn PlacedRow.overlaps(self, other: PlacedRow) -> Bool {
  every axis, values in @scope { values.overlaps(other.scope[axis]) }
}

// Whether the table states two different outcomes for a pair's points.
internal fn Table.documents(self, pair: Pair) -> Bool {
  below = @row_at(pair.lower.point.position) else return false
  above = @row_at(pair.upper.point.position) else return false
  below.row.outcome != above.row.outcome
}

// Any other row that a position meets has the same outcome as this one.
fn Table.row_at(self, position: Position) -> read PlacedRow? {
  @rows.first_where(placed => placed.admits(position))
}

// Two positions have the same cell unless some row's condition starts or stops between them.
internal fn Table.cell_of(self, position: Position) -> List<Int> {
  List.filled_by(@cuts.size, axis => @cuts[axis].count(cut => cut < position[axis]))
}

// The probes that are promised for a row: each end and the value just outside it, where the range
// allows, or a single probe if it has no ends.
internal fn PlacedRow.promised(self, space: Space) -> List<Position> {
  base = @scope.map(values => values.typical())
  if @ends.is_empty() { return [base] }

  var positions = List<Position>()
  for end in @ends {
    range = space.range(end.axis)
    if end.value > range.low and not @scope[end.axis].has(end.value - 1) {
      positions.push(moved(base, end.axis, end.value - 1))
    }

    positions.push(moved(base, end.axis, end.value))
    if end.value < range.high and not @scope[end.axis].has(end.value + 1) {
      positions.push(moved(base, end.axis, end.value + 1))
    }
  }

  positions
}

// Adds the rows' promised probes to some others, and lists a point that they share once.
internal fn Table.with_promised(self, space: Space, others: [Position]) -> List<Position> {
  var positions = Set.of(others)
  for placed in @rows { positions.extend(placed.promised(space)) }

  positions.keys()
}
