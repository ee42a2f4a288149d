// The rules for a table in NOTES.md, on generated plans and functions.

import edges { BudgetTooSmall, Category, ConflictingRows, Plan, Row }
import ./cases { Case }
import ./model { Call, Values, allowed, call_of, ends_of, is_inside, replaced }

// Each is an axis and a value.
fn ends(plan: Plan, row: Row) -> List<(Int, Int)> {
  var found = List<(Int, Int)>()
  for axis, input in plan.inputs {
    if row.conditions.any(condition => condition is :between(name, _, _) and name == input.name) {
      values = allowed(plan, row, axis)
      found.append([(axis, values[0]), (axis, values[values.size - 1])])
    }
  }

  found
}

fn unchecked(plan: Plan, row: Row, inside: [Call]) -> List<Category> {
  var short = List<Category>()
  for axis, input in plan.inputs {
    :categories(names) = input.domain else continue
    for category in allowed(plan, row, axis) {
      here = inside.filter(call => call.values[axis] == category)
      has_every_end =
        ends(plan, row).all(((other, end)) => here.any(call => call.values[other] == end))
      if here.is_empty() or not has_every_end {
        short.push(Category { input: input.name, name: names[category] })
      }
    }
  }

  short
}

fn contradicting(plan: Plan, row: Row, calls: [Call]) -> List<Call> {
  calls
    .filter(call => is_inside(plan, row, call.values) and call.outcome != row.outcome)
    .sorted_by(call => call.values[..])
}

test "every row's verdict is the one that the rules give" (seed: Int) {
  case = each(Case.with_table(seed), Case.with_points(seed))
  plan = case.plan
  (report, calls) = case.run()
  expect report.rows.map(check => check.row) == plan.rows

  for check in report.rows {
    inside = calls.filter(call => is_inside(plan, check.row, call.values))
    wrong = contradicting(plan, check.row, calls)
    short = unchecked(plan, check.row, inside)
    expect check.probe_count == inside.size
    expect match check.verdict {
      :contradicted(probes) => not wrong.is_empty() and probes.map(it => call_of(plan, it)) == wrong
      :unchecked_for(categories) =>
        wrong.is_empty() and not short.is_empty() and categories == short
      :confirmed => wrong.is_empty() and short.is_empty()
    }

    if check.verdict is not :confirmed { expect not report.agrees() }
  }
}

fn promised(plan: Plan, row: Row) -> List<Values> {
  var base = Values()
  for axis, input in plan.inputs {
    values = allowed(plan, row, axis)
    base.push(values[if input.is_category() { 0 } else { (values.size - 1) / 2 }])
  }

  if ends(plan, row).is_empty() { return [base] }

  ends(plan, row).flat_map(((axis, end)) => {
    (low, high) = ends_of(plan.inputs[axis])
    outside = [end - 1, end + 1].filter(value => {
      low <= value <= high and not allowed(plan, row, axis).has(value)
    })

    (outside + [end]).map(value => replaced(base, axis, value))
  })
}

test "the least budget that's accepted is spent on just the rows' promised probes" (seed: Int) {
  plan = Plan { ..Case.with_table(seed).plan, documented: [] }
  wanted = Set.of(plan.rows.flat_map(row => promised(plan, row)))
  (_, calls) = cases.run(Plan { ..plan, budget: wanted.size }, _ => "any")
  expect Set.of(calls.map(call => call.values)) == wanted
  expect cases.run(
    Plan { ..plan, budget: wanted.size - 1 },
    _ => panic("a call"),
  ) fails BudgetTooSmall { .. }
}

test "a table is refused just if some point meets two rows with different outcomes" (seed: Int) {
  plan = Case.with_table(seed).plan
  conditions = plan.rows[seed.floor_mod(plan.rows.size)].conditions
  extra = cases.row_of("a", conditions.last_items(2))
  rival = plan.rows.first_where(row => {
    row.outcome != "a" and every axis in 0..plan.inputs.size {
      allowed(plan, row, axis).any(value => allowed(plan, extra, axis).has(value))
    }
  })

  var named: (Row, Row)? = none
  _ = cases.run(
    Plan { ..plan, rows: plan.rows + [extra], budget: 400 },
    _ => "a",
  ) catch ConflictingRows(conflict) {
    named = (conflict.first, conflict.second)
  }

  expect named == rival.map(row => (row, extra))
}

fn line_for(plan: Plan, call: Call) -> Text {
  var arguments = List<Text>()
  for axis, value in call.values {
    arguments.push(if plan.inputs[axis].is_category() { "\"c{value}\"" } else { "{value}" })
  }

  outcome = model.stated(plan, call.values) else call.outcome
  "expect f({arguments.join(", ")}) == \"{outcome}\""
}

test "the tests expect what the table states, and end with each contradicted row" (seed: Int) {
  case = each(Case.with_table(seed), Case.with_points(seed))
  plan = case.plan
  (report, calls) = case.run()
  var lines = report.examples().flat_map(pair => {
    [pair.lower, pair.upper].map(probe => line_for(plan, call_of(plan, probe)))
  })

  for row in plan.rows {
    if contradicting(plan, row, calls).first() is some(first) {
      lines.push_unique(line_for(plan, first))
    }
  }

  expect report.as_tests("f").lines().filter(line => not line.is_empty()).map(line => copy line)
    == lines
}

test "a function that follows its table is never contradicted" (seed: Int) {
  plan = Plan { ..Case.with_table(seed).plan, documented: [] }
  (report, calls) = cases.run(plan, values => model.stated(plan, values) else "gap")
  expect report.rows.all(check => check.verdict is not :contradicted(_))
  expect report.unlocated is none
  if report.is_exhaustive and calls.all(call => call.outcome != "gap") { expect report.agrees() }
}
