// The examples and generated tests of a plan with a table.

import edges { Input, Plan, Point, Report, Row, Threshold }
import ./helpers { ages, fare_from }

fn examples_in(report: Report) -> List<Text> {
  report.examples().map(pair => "{pair.lower} / {pair.upper.outcome}")
}

test "an edge between two rows has an example" {
  plan = Plan {
    inputs: [Input.integer("age", 0, 120)],
    rows: [ages("half", 10, 19), ages("full", 20, 29)],
  }

  report = edges.explore(plan, point => fare_from(20, point))
  expect report.agrees() and examples_in(report) == ["(age = 19) gives half / full"]
}

fn lines_plan(take rows: List<Row>) -> Plan {
  Plan { inputs: [Input.integer("age", 0, 120), Input.category("line", ["bus", "tram"])], rows }
}

test "an edge has one example, however many pairs and rows it has, and whatever mentions it" {
  plan = Plan {
    ..lines_plan([
      ages("half", 0, 11),
      ages("full", 12, 120).when("line", ["bus"]),
      ages("full", 12, 120).when("line", ["tram"]),
    ]),
    documented: [Threshold.at_least("age", 12).when("line", ["tram"])],
  }

  expect examples_in(edges.explore(plan, point => fare_from(12, point)))
    == ["(age = 11, line = tram) gives half / full"]
  expect examples_in(edges.explore(Plan { ..plan, documented: [] }, point => fare_from(12, point)))
    == ["(age = 11, line = bus) gives half / full"]
}

test "each value and each two outcomes make an edge of their own" {
  plan = lines_plan([
    ages("free", 0, 2),
    ages("bus", 3, 64).when("line", ["bus"]),
    ages("tram", 3, 64).when("line", ["tram"]),
    ages("free", 65, 120),
  ])

  report = edges.explore(plan, point => {
    if 3 <= point.integer("age") <= 64 { point.category("line") } else { "free" }
  })

  expect report.agrees()
    and examples_in(report) == [
      "(age = 2, line = bus) gives free / bus",
      "(age = 2, line = tram) gives free / tram",
      "(age = 64, line = bus) gives bus / free",
      "(age = 64, line = tram) gives tram / free",
      "(age = 3, line = bus) gives bus / tram",
    ]
}

test "the tests of swapped fares expect the table's, and the pair keeps the function's" {
  plan = Plan {
    inputs: [Input.integer("age", 0, 120)],
    documented: [Threshold.at_least("age", 12)],
    rows: [ages("half", 0, 11), ages("full", 12, 120)],
  }

  report = edges.explore(plan, point => if point.integer("age") < 12 { "full" } else { "half" })
  expect examples_in(report) == ["(age = 11) gives full / half"]
  expect report.as_tests("fare") == """
    expect fare(11) == "half"
    expect fare(12) == "full"

    expect fare(0) == "half"

    """
}

test "in a gap, the tests expect what the function gave" {
  plan = Plan { inputs: [Input.integer("age", 0, 120)], rows: [ages("half", 0, 12)] }
  expect edges.explore(plan, point => fare_from(12, point)).as_tests("fare") == """
    expect fare(11) == "half"
    expect fare(12) == "half"

    """

  expect edges.explore(plan, point => "{point.integer("age") < 13}").as_tests("fare") == """
    expect fare(12) == "half"
    expect fare(13) == "false"

    expect fare(0) == "half"

    """
}

test "contradicted rows that start at the same probe share a line, even with no examples" {
  plan = lines_plan([ages("half", 5, 11), ages("half", 5, 6), ages("half", 0, 6)])
  expect edges.explore(plan, _ => "full").as_tests("fare") == """
    expect fare(5, "bus") == "half"
    expect fare(0, "bus") == "half"

    """
}
