// Compares the answers that the function gave with the ones that the table states.

import ./compare { Category }
import ./probes { History, Probe }
import ./rows { Row }
import ./space { Position, Space }
import ./tables { PlacedRow }

// What became of one row of the table.
pub data RowCheck {
  row: Row,
  verdict: RowVerdict,
  // How many probes met the row's conditions.
  probe_count: Int,
}

pub type RowVerdict =
  | confirmed
  // These probes met the row, and gave another outcome. They are sorted by their inputs.
  | contradicted(List<Probe>)
  // No probe contradicts it, but it wasn't tried at each of its ends in these categories.
  | unchecked_for(List<Category>)

internal fn check(history: History, placed: PlacedRow) -> RowCheck {
  var inside = List<Position>()
  for position, _ in history.outcomes {
    if placed.admits(position) { inside.push(position) }
  }

  RowCheck { row: placed.row, verdict: verdict(history, inside, placed), probe_count: inside.size }
}

fn verdict(history: History, inside: [Position], placed: PlacedRow) -> RowVerdict {
  wrong = inside.filter(position => history.outcomes[position] != placed.row.outcome).sorted()
  if not wrong.is_empty() {
    return :contradicted(wrong.map(position => history.probe_at(position)))
  }

  unchecked = unchecked_categories(history.space, inside, placed)
  if unchecked.is_empty() { :confirmed } else { :unchecked_for(unchecked) }
}

// The categories that a row covers and that fall short, by input and then in declared order.
fn unchecked_categories(space: Space, inside: [Position], placed: PlacedRow) -> List<Category> {
  var unchecked = List<Category>()
  for axis, input in space.inputs {
    :categories(names) = input.domain else continue
    checked = checked_values(inside, placed, axis)
    for index, name in names {
      if placed.scope[axis].has(index) and not checked.has(index) {
        unchecked.push(Category { input: input.name, name })
      }
    }
  }

  unchecked
}

// The values on an axis that a row was tried with, and at each of its ends if it has any.
fn checked_values(inside: [Position], placed: PlacedRow, axis: Int) -> Set<Int> {
  var checked = Set.of(inside.map(position => position[axis]))
  for end in placed.ends {
    at_end = inside.filter(position => position[end.axis] == end.value)
    checked = checked.intersection(Set.of(at_end.map(position => position[axis])))
  }

  checked
}
