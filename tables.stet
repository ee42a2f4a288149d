// Rows that have been checked against the inputs and each other, and placed in their space.

import ./rows { Row }
import ./space { Space }
import ./targets { Flaw, Values, narrow }

internal type Table { internal readonly rows: List<PlacedRow> }

internal type PlacedRow {
  internal readonly row: Row,
  // For each axis, the values that meet the row's conditions.
  internal readonly scope: List<Values>,
}

pub data BadRow { row: Row, flaw: Flaw }

BadRow is Shown {
  fn text(self) -> Text { "can't check the row \"{@row}\": {@flaw.reason()}" }
}

// Some point meets both rows, and they have different outcomes. They are in the plan's order.
pub data ConflictingRows { first: Row, second: Row }

ConflictingRows is Shown {
  fn text(self) -> Text {
    "the rows \"{@first}\" and \"{@second}\" give different outcomes for the same point"
  }
}

internal fn Table.new(space: Space, rows: [Row]) -> Table fails BadRow | ConflictingRows {
  placed = rows.map(row => place(space, row) catch flaw { fail BadRow { row, flaw } })
  for index, later in placed {
    for earlier in placed[..index] {
      if earlier.overlaps(later) and earlier.row.outcome != later.row.outcome {
        fail ConflictingRows { first: earlier.row, second: later.row }
      }
    }
  }

  Table { rows: placed }
}

fn place(space: Space, row: Row) -> PlacedRow fails Flaw {
  var scope = space.inputs.map(Values.of_input)
  for condition in row.conditions { narrow(edit scope, space, condition) }

  PlacedRow { row, scope }
}

fn PlacedRow.overlaps(self, other: PlacedRow) -> Bool {
  every axis, values in @scope { values.overlaps(other.scope[axis]) }
}
