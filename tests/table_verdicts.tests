// Each row is compared with every probe that meets it.

import edges { Category, Input, Plan, Point, Row, Threshold }
import ./helpers { ages, fare_from }

fn two_fares_plan() -> Plan {
  Plan {
    inputs: [Input.integer("age", 0, 120)],
    documented: [Threshold.at_least("age", 12)],
    rows: [ages("half", 0, 11), ages("full", 12, 120)],
  }
}

fn swapped_fare(point: Point) -> Text {
  if point.integer("age") < 12 { "full" } else { "half" }
}

test "swapped fares contradict both rows, though their threshold is confirmed" {
  report = edges.explore(two_fares_plan(), swapped_fare)
  expect not report.agrees()
  expect "{report}" == """
    confirmed: age >= 12
    contradicted at 12 of 12 probes: half when age is 0 to 11
      (age = 0) gives full
    contradicted at 109 of 109 probes: full when age is 12 to 120
      (age = 12) gives half
    rows confirmed: 0 of 2
    1 pair from 121 probes, the whole space
    """
}

test "rows that are confirmed are only counted" {
  report = edges.explore(two_fares_plan(), point => fare_from(12, point))

  expect report.agrees() and "{report}" == """
    confirmed: age >= 12
    rows confirmed: 2 of 2
    1 pair from 121 probes, the whole space
    """
}

test "a probe contradicts each row that it meets, and a verdict has its probes in order" {
  plan = Plan {
    inputs: [Input.category("line", ["tram", "bus"]), Input.integer("age", -20, 20)],
    documented: [Threshold.depends_on("age")],
    rows: [Row.gives("full"), ages("full", 9, 9).when("line", ["bus"]), ages("full", 0, 8)],
  }

  report =
    edges.explore(plan, point => if point.integer("age") is -3 | 9 | 10 { "odd" } else { "full" })
  :contradicted(probes) = report.rows[0].verdict else panic("expected a contradiction")
  expect probes.map(probe => "{probe.point.category("line")} {probe.point.integer("age")}")
    == ["tram -3", "tram 9", "tram 10", "bus -3", "bus 9", "bus 10"]
  expect "{report}".lines()[1..6] == [
    "contradicted at 6 of 82 probes: full",
    "  (line = tram, age = -3) gives odd",
    "contradicted at 1 of 1 probe: full when age is 9 to 9 and line is bus",
    "  (line = bus, age = 9) gives odd",
    "rows confirmed: 1 of 3",
  ]
}

fn lines_plan(take lines: List<Text>, take row: Row, budget: Size) -> Plan {
  Plan {
    inputs: [Input.integer("age", 0, 120), Input.category("line", lines)],
    rows: [row],
    budget,
  }
}

fn three_fares(point: Point) -> Text {
  age = point.integer("age")
  if age < 3 { "free" } else if age < 12 { "half" } else { "full" }
}

test "a row isn't confirmed until it's been checked on every line" {
  report = edges.explore(lines_plan(["bus", "ferry", "tram"], ages("half", 3, 11), 4), three_fares)
  expect not report.agrees() and "{report}" == """
    not checked for line = ferry, line = tram: half when age is 3 to 11
    rows confirmed: 0 of 1
    undocumented: age between 2 and 3
      (age = 2, line = bus) gives free, but (age = 3, line = bus) gives half
    undocumented: age between 11 and 12
      (age = 11, line = bus) gives half, but (age = 12, line = bus) gives full
    2 pairs from 4 probes, a sample of the space
    """
}

test "a row's verdict has all of the unchecked categories that it covers, and five are printed" {
  lines: List<Text> = ["a", "b", "c", "d", "e", "f", "g", "h", "i"]
  row = Row.gives("full").when("line", copy lines[..8])
  report = edges.explore(lines_plan(lines, row, 1), three_fares)
  expect not report.agrees()
  expect report.rows[0].verdict
    == :unchecked_for(lines[1..8].map(name => Category { input: "line", name }))
  expect "{report}".starts_with(
    "not checked for line = b, line = c, line = d, line = e, line = f and 2 more: full when line is"
  )
}
