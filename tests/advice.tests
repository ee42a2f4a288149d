// The budget that README.md advises for a plan, worked out as a user would.

import edges { Input, Plan, Row }
import ./model { allowed, ends_of }

pub fn advised(take plan: Plan) -> Plan {
  plan.budget = for_thresholds(plan) + for_rows(plan) + for_points(plan)
  plan
}

fn for_thresholds(plan: Plan) -> Int {
  categories = plan.inputs.filter(input => input.is_category()).sum(input => ends_of(input).1 + 1)
  4 * plan.documented.size * max(1, categories)
}

fn for_rows(plan: Plan) -> Int {
  plan.rows.sum(row => {
    ranges = row.conditions.count(condition => condition is :between(_, _, _))
    max(1, 4 * ranges) + 4 * (width(plan, row) - 1)
  })
}

// How many categories a row covers, of the input in which it covers the most.
fn width(plan: Plan, row: Row) -> Int {
  var most = 1
  for axis, input in plan.inputs {
    if input.is_category() { most = max(most, allowed(plan, row, axis).size) }
  }

  most
}

fn for_points(plan: Plan) -> Int { 50 * plan.points.size * plan.inputs.size }
