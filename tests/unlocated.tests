// Changes that were seen, but that the budget was too small to narrow down to a pair.

import edges { Input, Plan, Threshold }
import ./cases { Case }
import ./helpers { names }
import ./model { Values, call_of, meets, mentions, replaced }

test "an outcome that no threshold accounts for is flagged before its boundary is found" {
  plan = Plan {
    inputs: [Input.integer("n", 0, 1_000_000)],
    documented: [Threshold.at_least("n", 18)],
    budget: 10,
  }

  report =
    edges.explore(plan, point => "{point.integer("n") >= 18} {point.integer("n") >= 400_000}")
  expect not report.agrees() and report.undocumented.is_empty()
  expect "{report}" == """
    confirmed: n >= 18
    undocumented: a change that the budget was too small to locate
      (n = 18) gives true false, but (n = 818897) gives true true
    1 pair from 10 probes, a sample of the space
    """
}

test "a report never agrees once a rare outcome has been seen, however late in the run" {
  plan = Plan {
    inputs: [Input.integer("x", 0, 1_000_000), Input.integer("y", 0, 1_000_000)],
    documented: [Threshold.at_least("x", 18)],
    budget: 200,
    seed: each(0..100),
  }

  var was_seen = false
  report = edges.explore(plan, point => {
    is_rare = 500_000 < point.integer("x") < 550_000 and 300_000 < point.integer("y") < 700_000
    if is_rare { was_seen = true }
    if is_rare { "rare" } else { "{point.integer("x") >= 18}" }
  })

  expect report.agrees() == not was_seen
}

test "an outcome that's only seen outside a threshold's conditions is flagged" {
  plan = Plan {
    inputs: [Input.integer("income", 0, 100_000), Input.integer("age", 0, 120)],
    documented: [Threshold.at_least("income", 1000).when_between("age", 18, 64)],
    budget: each(10, 15, 20),
  }

  (report, calls) = cases.run(plan, values => {
    if 18 <= values[1] <= 64 { "{values[0] >= 1000}" } else { "error" }
  })

  expect calls.any(call => call.outcome == "error") and not report.agrees()
}

test "an outcome in a category that a `depends_on` leaves out is flagged" {
  zones = names("z", 12)
  plan = Plan {
    inputs: [Input.category("zone", zones), Input.integer("grams", 0, 1_000_000)],
    documented: [Threshold.depends_on("zone").when("zone", ["z0", "z1"])],
    budget: 12,
    seed: each(0..20),
  }

  (report, calls) =
    cases.run(plan, values => if values[0] == 7 { "error" } else { "{values[0] == 0}" })
  if calls.any(call => call.outcome == "error") { expect not report.agrees() }
}

// Whether the documentation allows a change on the way, going an input at a time.
fn crosses_a_threshold(plan: Plan, start: Values, end: Values) -> Bool {
  var corner = copy start
  for axis in 0..start.size {
    for value in min(start[axis], end[axis])..max(start[axis], end[axis]) {
      lower = replaced(corner, axis, value)
      if plan.documented.any(threshold => mentions(plan, threshold, lower, axis)) { return true }
    }

    corner[axis] = end[axis]
  }

  false
}

// Whether some row's condition starts or stops on the way, in any one input.
fn crosses_a_row(plan: Plan, start: Values, end: Values) -> Bool {
  conditions = plan.rows.flat_map(row => row.conditions)
  for axis in 0..start.size {
    for value in min(start[axis], end[axis])..max(start[axis], end[axis]) {
      (lower, upper) = (replaced(start, axis, value), replaced(start, axis, value + 1))
      if conditions.any(it => meets(plan, it, lower) != meets(plan, it, upper)) { return true }
    }
  }

  false
}

// The case's plan with each of the smallest budgets, so that some run ends just after a difference.
fn short_plans(case: Case) -> List<Plan> {
  least = 3 * case.plan.documented.size + cases.most_promised(case.plan)
  List.filled_by(16, spare => Plan { ..case.plan, budget: least + spare })
}

test "an unlocated change is real, and right documentation would have mentioned it" (seed: Int) {
  case = each(Case(seed), Case.with_table(seed), Case.with_points(seed))
  for plan in short_plans(case) {
    (report, calls) = cases.run(plan, values => case.outcome(values))
    change = report.unlocated else continue
    (first, second) = (call_of(plan, change.first), call_of(plan, change.second))
    expect calls.has(first) and calls.has(second) and first.outcome != second.outcome
    expect not crosses_a_threshold(plan, first.values, second.values)
    expect not crosses_a_row(plan, first.values, second.values)
    expect not report.agrees() and report.undocumented.is_empty() and not report.is_exhaustive
    expect report.checks.all(check => check.verdict is not :shifted(_))
  }
}

// Whether only one of two calls meets some condition.
fn differ_in_a_condition(plan: Plan, a: Values, b: Values) -> Bool {
  plan.documented.any(threshold => {
    threshold.conditions.any(condition => meets(plan, condition, a) != meets(plan, condition, b))
  })
}

// The plan, as if each threshold held whatever the other inputs are.
fn unconditional(plan: Plan) -> Plan {
  documented = plan.documented.map(threshold => {
    if threshold.rule is :at_least(value) { return Threshold.at_least(threshold.input, value) }
    if threshold.rule is :at_most(value) { return Threshold.at_most(threshold.input, value) }

    var kept = Threshold.depends_on(threshold.input)
    for condition in threshold.conditions {
      match condition {
        :among(name, categories) if name == kept.input => kept = kept.when(name, categories)
        :between(name, low, high) if name == kept.input => kept = kept.when_between(name, low, high)
        else => {}
      }
    }

    kept
  })

  Plan { ..plan, documented }
}

test "if a report agrees, the documentation accounts for any two calls that differ" (seed: Int) {
  case = each(Case(seed), Case.with_table(seed), Case.with_points(seed))
  budget = min(case.plan.budget, 40 + cases.most_promised(case.plan))
  for plan in short_plans(case) + [Plan { ..case.plan, budget }] {
    (report, calls) = cases.run(plan, values => case.outcome(values))
    if not report.agrees() { continue }

    widest = unconditional(plan)
    for index, a in calls {
      for b in calls[..index] {
        if a.outcome == b.outcome or crosses_a_row(plan, a.values, b.values) { continue }

        expect crosses_a_threshold(widest, a.values, b.values)
        expect crosses_a_threshold(plan, a.values, b.values)
          or differ_in_a_condition(plan, a.values, b.values)
      }
    }
  }
}
