// Compares the answers that the function gave with the ones that the table states.

import ./categories { Category, category_sets, covered_where, is_covered }
import ./probes { History, Probe }
import ./promises { is_end, is_in_scope, meets, rules_out }
import ./rows { Row }
import ./space { Position, Space }
import ./tables { Ends, PlacedRow, admits_what_meets_it, has_every_end }

// What became of one row of the table.
pub data RowCheck {
  row: Row,
  verdict: RowVerdict,
  // How many probes met the row's conditions.
  probe_count: Int,
}

pub type RowVerdict =
  | confirmed
  // These probes met the row, and gave another outcome. They are sorted by their inputs.
  | contradicted(List<Probe>)
  // No probe contradicts it, but it wasn't tried at each of its ends in these categories.
  | unchecked_for(List<Category>)

// Whether a row is contradicted by just the answers that it rules out.
internal spec fn RowCheck.has_its_contradictions(self, history: History) -> Bool {
  inputs = history.space.inputs

  (if @verdict is :contradicted(probes) {
    not probes.is_empty() and every probe in probes {
      history.has(probe) and rules_out(inputs, @row, probe.point.position, probe.outcome)
    }
  })
    and every position, outcome in history.outcomes {
      if rules_out(inputs, @row, position, outcome) { @is_contradicted_at(position) }
    }
}

internal spec fn RowCheck.is_contradicted_at(self, position: [Int]) -> Bool {
  @verdict is :contradicted(probes) and any probe in probes { probe.point.position == position }
}

// Whether a row is only confirmed if it was tried in each category that it covers, at each end.
internal spec fn RowCheck.overlooks_no_category(self, history: History) -> Bool {
  if @verdict is :confirmed {
    every axis, input in history.space.inputs {
      every category: Int {
        if input.domain is :categories(_) and is_in_scope(@row.conditions, input, category) {
          was_tried(history, @row, axis, category, axis, category) and every end_axis: Int {
            every end: Int {
              if is_end(history.space.inputs, @row, end_axis, end) {
                was_tried(history, @row, axis, category, end_axis, end)
              }
            }
          }
        }
      }
    }
  }
}

// Whether a probe inside a row had both of these values.
spec fn was_tried(
  history: History,
  row: Row,
  axis: Int,
  value: Int,
  other_axis: Int,
  other: Int,
) -> Bool {
  any position, _ in history.outcomes {
    meets(history.space.inputs, row, position)
      and position.get(axis) == value
      and position.get(other_axis) == other
  }
}

spec fn are_inside(positions: [Position], history: History, row: Row) -> Bool {
  every position in positions {
    history.outcomes.has(position) and meets(history.space.inputs, row, position)
  }
}

internal fn check(history: History, placed: PlacedRow) -> RowCheck {
  proved require placed.is_in(history.space)
  claim result.row == placed.row
  claim result.has_its_contradictions(history)
  claim result.overlooks_no_category(history)

  var inside = List<Position>()
  for position, _ in history.outcomes {
    invariant are_inside(inside, history, placed.row)
    invariant every done, _ in history.outcomes {
      if meets(history.space.inputs, placed.row, done) { _rest.has(done) or inside.has(done) }
    }

    proof admits_what_meets_it(placed, history.space, position)
    if placed.scope.admits(position) { inside.push(position) }
  }

  proof has_every_end(placed, history.space)
  RowCheck { row: placed.row, verdict: verdict(history, inside, placed), probe_count: inside.size }
}

fn verdict(history: History, inside: [Position], placed: PlacedRow) -> RowVerdict {
  wrong = inside.filter(position => history.outcomes[position] != placed.row.outcome).sorted()
  if not wrong.is_empty() {
    return :contradicted(wrong.map(position => history.probe_at(position)))
  }

  unchecked = unchecked_categories(history.space, inside, placed)
  if unchecked.is_empty() { :confirmed } else { :unchecked_for(unchecked) }
}

fn unchecked_categories(space: Space, inside: [Position], placed: PlacedRow) -> List<Category> {
  claim if result.is_empty() {
    every axis: Int {
      every category: Int {
        if is_covered(space, placed.scope, axis, category) {
          is_checked(inside, placed.ends, axis, category)
        }
      }
    }
  }

  checked = category_sets(space, axis => checked_values(inside, placed, axis))
  covered_where(space, placed.scope, (axis, category) => not checked[axis].has(category))
}

// The values on an axis that a row was tried with, and at each of its ends if it has any.
fn checked_values(inside: [Position], placed: PlacedRow, axis: Int) -> Set<Int> {
  claim every value in result { is_checked(inside, placed.ends, axis, value) }

  var checked = Set.of(inside.map(position => position[axis]))
  for done, ends in placed.ends {
    invariant every value in checked { is_checked(inside, placed.ends[..done], axis, value) }

    at_least = values_with(inside, ends.axis, ends.least, axis)
    at_greatest = values_with(inside, ends.axis, ends.greatest, axis)
    checked = checked.intersection(at_least).intersection(at_greatest)
  }

  checked
}

// The values on an axis, among the positions that are at one end.
fn values_with(inside: [Position], end_axis: Int, end: Int, axis: Int) -> Set<Int> {
  claim every value in result { has_both(inside, axis, value, end_axis, end) }

  Set.of(inside.filter(position => position[end_axis] == end).map(position => position[axis]))
}

spec fn is_checked(inside: [Position], all_ends: [Ends], axis: Int, value: Int) -> Bool {
  has_both(inside, axis, value, axis, value) and every ends in all_ends {
    has_both(inside, axis, value, ends.axis, ends.least)
      and has_both(inside, axis, value, ends.axis, ends.greatest)
  }
}

spec fn has_both(
  positions: [Position],
  axis: Int,
  value: Int,
  other_axis: Int,
  other: Int,
) -> Bool {
  any position in positions {
    position.get(axis) == value and position.get(other_axis) == other
  }
}
