import edges { Input, Plan, Point, Threshold }

fn fare(point: Point) -> Text {
  age = point.integer("age")
  is_first = point.category("class") == "first"
  if age < 3 { return "free" }
  if age < (if is_first { 11 } else { 12 }) { return "child" }
  if age > 65 and not is_first { return "senior" }
  if age > 90 { "guest" } else { "adult" }
}

fn fare_plan() -> Plan {
  Plan {
    inputs: [Input.integer("age", 0, 99), Input.category("class", ["second", "first"])],
    documented: [
      Threshold.at_least("age", 3),
      Threshold.at_least("age", 12),
      Threshold.at_least("age", 26),
      Threshold.at_most("age", 65),
      Threshold.at_most("age", 99),
      Threshold.depends_on("class").when_between("age", 66, 99),
    ],
  }
}

test "a report has a line for each finding" {
  expect "{edges.explore(fare_plan(), fare)}" == """
    confirmed: age >= 3
    shifted by -1 in places: age >= 12
      (age = 10, class = first) gives child, but (age = 11, class = first) gives adult
    never observed: age >= 26
    never observed for class = first: age <= 65
    never observed, as a side of it is out of range: age <= 99
    confirmed: depends on class when age is 66 to 99
    undocumented: age between 90 and 91
      (age = 90, class = first) gives adult, but (age = 91, class = first) gives guest
    undocumented: class between second and first
      (age = 11, class = second) gives child, but (age = 11, class = first) gives adult
    41 pairs from 200 probes, the whole space
    """
}

test "a sloping boundary is shown by its two ends" {
  plan = Plan { inputs: [Input.integer("x", 0, 9), Input.integer("y", 0, 9)] }
  report = edges.explore(plan, point => "{point.integer("x") > point.integer("y")}")
  expect "{report}".lines()[..3] == [
    "undocumented: x at 9 places between 0 and 9",
    "  (x = 0, y = 0) gives false, but (x = 1, y = 0) gives true",
    "  (x = 8, y = 8) gives false, but (x = 9, y = 8) gives true",
  ]
}

test "a report says when it only sampled" {
  plan = Plan { inputs: [Input.integer("x", 0, 9)], budget: 1 }
  expect "{edges.explore(plan, _ => "same")}" == "0 pairs from 1 probe, a sample of the space"
}

test "the examples have a pair for each finding, and for each two outcomes that meet there" {
  examples = edges.explore(fare_plan(), fare).examples()
  expect examples.map(pair => "{pair.lower} / {pair.upper.outcome}") == [
    "(age = 2, class = second) gives free / child",
    "(age = 11, class = second) gives child / adult",
    "(age = 10, class = first) gives child / adult",
    "(age = 65, class = second) gives adult / senior",
    "(age = 66, class = second) gives senior / adult",
    "(age = 91, class = second) gives senior / guest",
    "(age = 90, class = first) gives adult / guest",
    "(age = 11, class = second) gives child / adult",
  ]
}

test "the examples can be printed as tests, each of them once" {
  plan = Plan {
    inputs: [Input.integer("degrees", -9, 9), Input.category("scale", ["celsius"])],
    documented: [Threshold.at_least("degrees", 0), Threshold.at_most("degrees", -1)],
  }

  report = edges.explore(plan, point => "{point.integer("degrees").sign()}")
  expect report.as_tests("sign") == """
    expect sign(-1, "celsius") == "-1"
    expect sign(0, "celsius") == "0"

    expect sign(0, "celsius") == "0"
    expect sign(1, "celsius") == "1"

    """
}

test "a report names every shift, and every category that lacks a threshold" {
  plan = Plan {
    inputs: [Input.integer("n", 0, 49), Input.category("kind", ["a", "b", "c"])],
    documented: [
      Threshold.at_least("n", 10),
      Threshold.at_least("n", 30),
      Threshold.depends_on("kind"),
    ],
  }

  report = edges.explore(plan, point => {
    n = point.integer("n")
    if point.category("kind") == "a" { "{n >= 8 and n < 30}" } else { "{n >= 11}" }
  })

  expect "{report}" == """
    shifted by -2: n >= 10
      (n = 7, kind = a) gives false, but (n = 8, kind = a) gives true
    shifted by +1: n >= 10
      (n = 10, kind = b) gives false, but (n = 11, kind = b) gives true
    never observed for kind = b, kind = c: n >= 30
    confirmed: depends on kind
    27 pairs from 150 probes, the whole space
    """
}
