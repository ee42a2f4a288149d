// The budget that README.md advises for a plan, worked out as a user would. But a user keeps the
// default if that's more. These sums go below it, so that small plans put them to the test too.

import edges { Input, Plan, Row }
import ./model { allowed, ends_of }

pub fn advised(take plan: Plan) -> Plan {
  plan.budget = for_thresholds(plan) + for_rows(plan) + for_borders(plan) + for_points(plan)
  plan
}

fn for_thresholds(plan: Plan) -> Int {
  categories = plan.inputs.filter(input => input.is_category()).sum(input => ends_of(input).1 + 1)
  4 * plan.documented.size * max(1, categories)
}

fn for_rows(plan: Plan) -> Int {
  plan.rows.sum(row => {
    ranges = row.conditions.count(condition => condition is :between(_, _, _))
    max(1, 4 * ranges) + 4 * (width(plan, row) - 1)
  })
}

fn for_borders(plan: Plan) -> Int {
  var total = 0
  for index, row in plan.rows {
    for earlier in plan.rows[..index] {
      if row.outcome != earlier.outcome and steps_between(plan, row, earlier) == 1 {
        total += 4 * min(width(plan, row), width(plan, earlier))
      }
    }
  }

  total
}

fn steps_between(plan: Plan, a: Row, b: Row) -> Int {
  var steps = 0
  for axis in 0..plan.inputs.size {
    distances = spans(plan, a, axis).flat_map(x => {
      spans(plan, b, axis).map(y => max(0, max(x.0, y.0) - min(x.1, y.1)))
    })

    steps += distances.min() else panic("a row that no point meets")
  }

  steps
}

// The values of one input that a row allows, as ranges.
fn spans(plan: Plan, row: Row, axis: Int) -> List<(Int, Int)> {
  input = plan.inputs[axis]
  if input.is_category() { return allowed(plan, row, axis).map(value => (value, value)) }

  var span = ends_of(input)
  for condition in row.conditions {
    if condition is :between(name, low, high) and name == input.name {
      span = (max(span.0, low), min(span.1, high))
    }
  }

  [span]
}

// How many categories a row covers, of the input in which it covers the most.
fn width(plan: Plan, row: Row) -> Int {
  var most = 1
  for axis, input in plan.inputs {
    if input.is_category() { most = max(most, allowed(plan, row, axis).size) }
  }

  most
}

fn for_points(plan: Plan) -> Int {
  digits = plan.inputs.sum(input => "{i128(ends_of(input).1) - ends_of(input).0 + 1}".size)
  30 * plan.points.size * digits
}
