// Listed points that little of the budget is left for, such as an order that follows many others.

import edges { Input, InputValue, Plan, Report, Threshold }
import ./advice { advised }
import ./cases { Case }
import ./helpers { flags_the_offer, forty_zones }
import ./model { Call, call_of }

fn order(grams: Int, length: Int, cents: Int, zone: Int) -> List<InputValue> {
  [
    :integer("grams", grams),
    :integer("length", length),
    :integer("cents", cents),
    :category("zone", "z{zone}"),
  ]
}

fn long_list_plan(other_orders: Size, seed: Int) -> Plan {
  others = List.filled_by(other_orders, k => order(3000 + 100 * k, 1 + k % 120, 499 * k, k % 40))
  Plan {
    inputs: [
      Input.integer("grams", 1, 30_000),
      Input.integer("length", 1, 200),
      Input.integer("cents", 0, 100_000),
      forty_zones(),
    ],
    documented: [
      Threshold.at_most("grams", 500),
      Threshold.at_most("grams", 2000),
      Threshold.at_most("length", 120),
      Threshold.at_least("cents", 50_000),
      Threshold.depends_on("zone"),
    ],
    points: others + [order(995, 30, 2500, 7)],
    seed,
  }
}

fn report_on(plan: Plan, has_offer: Bool) -> Report {
  edges.explore(plan, point => {
    (grams, zone) = (point.integer("grams"), point.category("zone"))
    if point.integer("length") > 120 { return "refused" }
    if has_offer and 990 <= grams <= 1000 and zone == "z7" { return "offer" }

    size = if grams <= 500 { "letter" } else if grams <= 2000 { "small" } else { "large" }
    "{zone} {size}{if point.integer("cents") >= 50_000 { " insured" } else { "" }}"
  })
}

test "a report doesn't agree if the last of 201 orders hit an offer" {
  report = report_on(long_list_plan(200, each(0..50)), true)
  expect not report.agrees()
  expect "{report}".contains("gives offer") or "{report}".contains("the budget was too small")
}

test "behind 50 orders, the default budget finds the offer's ends, and agrees if there's none" {
  plan = long_list_plan(50, each(0..50))
  expect flags_the_offer(report_on(plan, true)) and report_on(plan, false).agrees()
}

test "behind 200 orders, the advised budget finds the offer's ends, and agrees if there's none" {
  set_time_limit(120s)
  plan = advised(long_list_plan(200, each(0..50)))
  expect flags_the_offer(report_on(plan, true)) and report_on(plan, false).agrees()
}

test "a listed order that hit an offer stops a report from agreeing, from the least budget up" {
  plan = Plan { ..long_list_plan(200, each(0, 1)), budget: 1420 + 97 * each(0..40) }
  expect not report_on(plan, true).agrees()
}

test "a report shows the first five points that the budget was too small to check" {
  plan = Plan {
    inputs: [Input.integer("n", 0, 1000)],
    documented: [Threshold.depends_on("n")],
    points: [49, 300, 400, 300, 500, 600, 700, 800].map(n => [InputValue.integer("n", n)]),
    budget: 21,
  }

  report = edges.explore(plan, point => "{(point.integer("n") + 50) / 100}")
  expect not report.agrees() and "{report}" == """
    confirmed: depends on n
    not checked, as the budget was too small: 6 listed points
      (n = 300) gives 3
      (n = 400) gives 4
      (n = 500) gives 5
      (n = 600) gives 6
      (n = 700) gives 7
    1 pair from 21 probes, a sample of the space
    """
}

test "the unchecked points are those whose outcomes no row states and no pair has" (seed: Int) {
  case = Case.with_points(seed)
  least = 3 * case.plan.documented.size + cases.most_promised(case.plan)
  plan = Plan { ..case.plan, budget: each(least, case.plan.budget) }
  (report, calls) = cases.run(plan, values => case.outcome(values))
  known = plan.rows.map(row => row.outcome)
    + model.changes_in(calls).flat_map(change => [change.lower.outcome, change.upper.outcome])

  var unchecked = List<Call>()
  for point in plan.points {
    values = model.listed_calls(Plan { ..plan, points: [point] })[0]
    own = calls.first_where(call => call.values == values) else panic("a point wasn't tried")
    if not known.has(own.outcome) and calls.any(call => call.outcome != own.outcome) {
      unchecked.push_unique(own)
    }
  }

  expect report.unchecked_points.map(probe => call_of(plan, probe)) == unchecked
  if report.is_exhaustive or report.agrees() { expect unchecked.is_empty() }
}
