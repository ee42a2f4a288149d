// A table documents the changes between its rows.

import edges { Input, Plan, Point, Report, Row, Threshold }
import ./cases
import ./helpers { ages, fare_from }

fn age_plan(take rows: List<Row>) -> Plan { Plan { inputs: [Input.integer("age", 0, 120)], rows } }

fn members_report() -> Report {
  plan = Plan {
    inputs: [
      Input.integer("age", 0, 120),
      Input.category("member", ["no", "yes"]),
      Input.category("day", ["week", "weekend"]),
    ],
    rows: [ages("child", 0, 11), ages("adult", 12, 120)],
  }

  edges.explore(plan, point => {
    loses_rate = point.category("member") == "yes" and point.category("day") == "weekend"
    if point.integer("age") < 12 and not loses_rate { "child" } else { "adult" }
  })
}

test "a change inside a row is undocumented, and one between two rows isn't" {
  expect "{members_report()}" == """
    contradicted at 12 of 48 probes: child when age is 0 to 11
      (age = 0, member = yes, day = weekend) gives adult
    rows confirmed: 1 of 2
    undocumented: member between no and yes
      (age = 0, member = no, day = weekend) gives child, but (age = 0, member = yes, day = weekend) gives adult
    undocumented: day between week and weekend
      (age = 0, member = yes, day = week) gives child, but (age = 0, member = yes, day = weekend) gives adult
    27 pairs from 484 probes, the whole space
    """
}

test "a pair is documented by what the table states, whatever the function gave" {
  plan = age_plan([ages("child", 0, 11), ages("adult", 12, 120)])
  report = edges.explore(plan, point => fare_from(12, point))
  expect report.pairs.size == 1 and report.undocumented.is_empty() and report.unlocated is none
  expect not report.agrees()
}

test "a pair with a point in a gap still needs a threshold" {
  plan = age_plan([each(ages("half", 0, 11), ages("full", 12, 120))])
  report = edges.explore(plan, point => fare_from(12, point))
  expect report.undocumented.size == 1 and not report.agrees()

  documented: List<Threshold> = [Threshold.at_least("age", 12)]
  expect edges.explore(Plan { ..plan, documented }, point => fare_from(12, point)).agrees()
}

test "a pair that the table documents can still be a threshold's shift" {
  plan = Plan {
    ..age_plan([ages("half", 0, 12), ages("full", 13, 120)]),
    documented: [Threshold.at_least("age", 12)],
  }

  expect "{edges.explore(plan, point => fare_from(13, point))}" == """
    shifted by +1: age >= 12
      (age = 12) gives half, but (age = 13) gives full
    rows confirmed: 2 of 2
    1 pair from 121 probes, the whole space
    """
}

test "probes in two gaps may differ, if rows start or stop between them" {
  plan = age_plan([ages("half", 10, 19), ages("full", 20, 29)])
  expect edges.explore(plan, point => fare_from(20, point)).agrees()
}

test "probes in two categories may differ, if rows start or stop between those" {
  plan = Plan {
    inputs: [Input.category("zone", ["a", "b", "c", "d"])],
    rows: [Row.gives("near").when("zone", ["b"]), Row.gives("far").when("zone", ["c"])],
  }

  expect edges
    .explore(plan, point => if point.category("zone") < "c" { "near" } else { "far" })
    .agrees()
}

test "probes that differ within one gap of the table are flagged, however small the budget" {
  plan = Plan {
    inputs: [Input.integer("age", 0, 1_000_000)],
    rows: [ages("half", 0, 11)],
    budget: each(5, 8, 12),
  }

  (report, calls) = cases.run(plan, values => if values[0] < 400_000 { "half" } else { "full" })
  expect calls.any(call => call.outcome == "full")
  expect report.rows[0].verdict == :confirmed and report.unlocated is not none
  expect not report.agrees()
}
