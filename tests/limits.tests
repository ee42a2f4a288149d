// Reports that could mislead a user, each of which README.md gives as a limit.

import edges { Input, Plan, Row, Threshold }

test "a report agrees if the budget ends before any call leaves a listed offer" {
  plan = Plan {
    inputs: [Input.integer("grams", 1, 1_000_000)],
    points: [[:integer("grams", 777_780)]],
    budget: 3,
  }

  report = edges.explore(plan, point => {
    if 777_770 <= point.integer("grams") <= 777_790 { "offer" } else { "normal" }
  })

  expect report.unchecked_points.is_empty() and report.agrees()
  expect "{report}" == "0 pairs from 3 probes, a sample of the space"
}

test "an outcome that changes at every step confirms a wrong threshold beside `depends_on`" {
  plan = Plan {
    inputs: [Input.integer("n", 1, 100)],
    documented: [Threshold.at_least("n", 10), Threshold.depends_on("n")],
  }

  report = edges.explore(plan, point => {
    n = point.integer("n")
    "{if n <= 10 { 10 * n } else { 9 * n }}"
  })

  expect report.agrees() and "{report}" == """
    confirmed: n >= 10
    confirmed: depends on n
    99 pairs from 100 probes, the whole space
    """
}

test "a threshold that a right table overrides in places is still called shifted" {
  plan = Plan {
    inputs: [Input.integer("age", 0, 120), Input.integer("hour", 0, 23)],
    documented: [Threshold.at_least("age", 16)],
    rows: [
      Row.gives("no").when_between("age", 0, 15).when_between("hour", 0, 21),
      Row.gives("yes").when_between("age", 16, 120).when_between("hour", 0, 21),
      Row.gives("no").when_between("age", 0, 17).when_between("hour", 22, 23),
      Row.gives("yes").when_between("age", 18, 120).when_between("hour", 22, 23),
    ],
    budget: 3000,
  }

  report = edges.explore(plan, point => {
    youngest = if point.integer("hour") <= 21 { 16 } else { 18 }
    if point.integer("age") >= youngest { "yes" } else { "no" }
  })

  expect not report.agrees() and "{report}" == """
    shifted by +2 in places: age >= 16
      (age = 17, hour = 22) gives no, but (age = 18, hour = 22) gives yes
    rows confirmed: 4 of 4
    26 pairs from 2,904 probes, the whole space
    """
}

test "a threshold that's only missing for a combination of categories is confirmed" {
  plan = Plan {
    inputs: [
      Input.integer("age", 0, 120),
      Input.category("class", ["second", "first"]),
      Input.category("zone", ["home", "abroad"]),
    ],
    documented: [
      Threshold.at_least("age", 12),
      Threshold.depends_on("class"),
      Threshold.depends_on("zone"),
    ],
  }

  report = edges.explore(plan, point => {
    ticket = "{point.category("class")} {point.category("zone")}"
    if point.integer("age") < 12 and ticket != "first abroad" { "{ticket} half" } else { ticket }
  })

  expect report.agrees() and "{report}" == """
    confirmed: age >= 12
    confirmed: depends on class
    confirmed: depends on zone
    487 pairs from 484 probes, the whole space
    """
}
