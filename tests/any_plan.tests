// The rules in NOTES.md, on plans with every kind of input, threshold and condition. Their numbers
// are small, and extremes.tests has the ones that reach the ends of Int.

import edges { Input, Plan }
import ./cases { Case }
import ./model { axis_of, change_of, ends_of, meets, replaced }

test "the calls keep to the ranges and spend the budget, however many inputs there are" (
  seed: Int,
) {
  case = each(Case(seed), Case.with_table(seed), Case.with_points(seed))
  (report, calls) = case.run()
  var point_count = 1
  for axis, input in case.plan.inputs {
    (low, high) = ends_of(input)
    expect calls.all(call => low <= call.values[axis] <= high)
    point_count = min(point_count * (high - low + 1), case.plan.budget + 1)
  }

  expect calls.size == min(point_count, case.plan.budget) and report.probe_count == calls.size
  expect Set.of(calls.map(call => call.values)).size == calls.size
  expect report.is_exhaustive == (calls.size == point_count)
}

test "the pairs are just the changes among the calls, in order" (seed: Int) {
  case = each(Case(seed), Case.with_table(seed), Case.with_points(seed))
  (report, calls) = case.run()
  expect report.pairs.map(pair => change_of(case.plan, pair)) == model.changes_in(calls)
}

test "the listed points and their neighbors come before any other call, in order" (seed: Int) {
  case = Case.with_points(seed)
  wanted = model.listed_calls(case.plan)
  expect case.run().1.first_items(wanted.size).map(call => call.values) == wanted
}

test "the first calls try each threshold within its conditions, varying nothing else" (seed: Int) {
  case = each(Case(seed), Case.with_table(seed), Case.with_points(seed))
  plan = case.plan
  count = model.listed_calls(plan).size + 3 * plan.documented.size
  first = case.run().1.first_items(count).map(call => call.values)
  for threshold in plan.documented {
    stated = threshold.value() else continue
    axis = axis_of(plan, threshold.input)
    (low, high) = ends_of(plan.inputs[axis])
    wanted = [stated - 1, stated, stated + 1].filter(value => low <= value <= high)
    expect wanted.is_empty() or first.any(base => {
      threshold.conditions.all(condition => meets(plan, condition, base))
        and wanted.all(value => first.has(replaced(base, axis, value)))
    })
  }
}

test "any plan gives the same calls and the same report again" (seed: Int) {
  case = each(Case(seed), Case.with_table(seed), Case.with_points(seed))
  expect case.run() == case.run()
}

test "another seed samples other points" {
  plan = Plan { inputs: [Input.integer("n", 0, 1_000_000)], budget: 20 }
  calls = [0, 1].map(seed => cases.run(Plan { ..plan, seed }, _ => "same").1)
  expect calls[0] != calls[1]
}
