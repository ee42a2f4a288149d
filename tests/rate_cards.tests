// Tables over spaces that are far too large to probe in full.

import edges { Input, Plan, Point, Report, Row, RowCheck, Threshold }
import random
import ./helpers { names, numbered, parcel_inputs }

test "a right table agrees, and has an example of each of its two edges" {
  plan = Plan {
    inputs: [
      Input.integer("cents", 0, 100_000),
      Input.category("zone", ["home", "europe", "world"]),
    ],
    rows: [
      Row.gives("free").when_between("cents", 5000, 100_000).when("zone", ["home"]),
      Row.gives("paid").when_between("cents", 0, 4999),
      Row.gives("paid").when("zone", ["europe", "world"]),
    ],
    seed: each(0..50),
  }

  report = edges.explore(plan, point => {
    if point.integer("cents") >= 5000 and point.category("zone") == "home" {
      "free"
    } else {
      "paid"
    }
  })

  expect report.agrees() and "{report}".lines()[0] == "rows confirmed: 3 of 3"

  [by_cents, by_zone] = report.examples() else panic("expected two examples")
  expect "{by_cents}"
    == "(cents = 4999, zone = home) gives paid, but (cents = 5000, zone = home) gives free"
  expect [by_zone.lower, by_zone.upper].map(probe => probe.point.category("zone"))
    == ["home", "europe"]
}

const bands: List<(Int, Int)> = [
  (1, 500),
  (501, 2000),
  (2001, 5000),
  (5001, 10_000),
  (10_001, 20_000),
]

fn rate_card_plan(seed: Int) -> Plan {
  var rows: List<Row> = [
    Row.gives("refused").when_between("length", 121, 200),
    Row.gives("refused").when_between("grams", 20_001, 30_000),
  ]

  for zone in names("z", 40) {
    for band, (low, high) in bands {
      row = Row.gives("{zone} band {band + 1}").when("zone", [zone])
      rows.push(row.when_between("grams", low, high).when_between("length", 1, 120))
    }
  }

  Plan { inputs: parcel_inputs(), rows, seed }
}

type Mistake = no_mistake | early_in_z23 | late_in_z31

fn postage_report(seed: Int, mistake: Mistake) -> Report {
  edges.explore(rate_card_plan(seed), point => postage(point, mistake))
}

fn postage(point: Point, mistake: Mistake) -> Text {
  (grams, zone) = (point.integer("grams"), point.category("zone"))
  heaviest = if mistake is :late_in_z31 and zone == "z31" { 20_001 } else { 20_000 }
  if point.integer("length") > 120 or grams > heaviest { return "refused" }

  third_limit = if mistake is :early_in_z23 and zone == "z23" { 4999 } else { 5000 }
  "{zone} band {1 + [500, 2000, third_limit, 10_000].count(limit => grams > limit)}"
}

fn unconfirmed(report: Report) -> List<RowCheck> {
  report.rows.filter(check => check.verdict is not :confirmed)
}

test "a right rate card of 202 rows agrees" {
  report = postage_report(each(0..50), :no_mistake)
  expect report.agrees() and "{report}".lines()[0] == "rows confirmed: 202 of 202"
}

test "a band that ends a gram early in one zone contradicts just that row" {
  report = postage_report(each(0..50), :early_in_z23)
  [check] = unconfirmed(report) else panic("expected 201 rows to be confirmed")
  expect "{check.row}"
    == "z23 band 3 when zone is z23 and grams is 2001 to 5000 and length is 1 to 120"

  :contradicted(probes) = check.verdict else panic("expected a contradiction")
  expect probes.all(probe => probe.point.integer("grams") == 5000)

  // The search also finds where the band really ends.
  expect report.unlocated is none
    and "{report}".contains("undocumented: grams between 4999 and 5000\n")
}

test "a gram too many in one zone contradicts the row that refuses it" {
  report = postage_report(each(0..50), :late_in_z31)
  [check] = unconfirmed(report) else panic("expected 201 rows to be confirmed")
  expect "{check.row}" == "refused when grams is 20001 to 30000"
  expect check.verdict is :contradicted(_)
}

test "a wrong answer at just one end of a row is narrowed down to its pairs" {
  plan = Plan {
    inputs: [Input.integer("n", 0, 1_000_000_000), Input.category("kind", ["a", "b"])],
    rows: [Row.gives("ok").when_between("n", 0, 123_456_789)],
    seed: each(0..5),
  }

  kind = each("a", "b")
  report = edges.explore(plan, point => {
    if point.integer("n") == 123_456_789 and point.category("kind") == kind { "odd" } else { "ok" }
  })

  expect "{report}".contains("undocumented: n between 123456788 and 123456789\n")
}

// README.md gives this as the budget to allow. A wrong function mustn't use it up.
test "four probes for each of a row's ranges and categories give every row a verdict" (seed: Int) {
  var rng = random.new(seed)
  counts = List.filled_by(1 + rng.below(3), _ => 1 + rng.below(60))
  var inputs: List<Input> = [Input.integer("grams", 0, 9999), Input.integer("cm", 0, 999)]
  for index, count in counts { inputs.push(numbered("in{index}", "c", count)) }

  rows = List.filled_by(1 + rng.below(6), band => {
    row = Row.gives("{band}").when_between("grams", 1000 * band + 1, 1000 * band + 998)
    row.when_between("cm", 1, 998)
  })

  budget = rows.size * (4 * 2 + 4 * ((counts.max() else panic("no inputs")) - 1))
  is_wrong = rng.chance(0.5)
  report = edges.explore(Plan { inputs, rows, budget, seed }, point => {
    is_odd = is_wrong and point.integer("cm") > 500 and point.integer("grams") < 2000
    if is_odd { "odd {point.category("in0")}" } else { "{point.integer("grams") / 1000}" }
  })

  for band, check in report.rows {
    expect if is_wrong and band < 2 {
      check.verdict is :contradicted(_)
    } else {
      check.verdict is :confirmed
    }
  }
}

test "rows and thresholds are all confirmed on the sum of their budgets" (seed: Int) {
  var rng = random.new(seed)
  zones = names("z", 1 + rng.below(60))
  starts = List.filled_by(1 + rng.below(6), band => 1000 * band + 1000)

  // A condition may name its categories in any order.
  var named = copy zones
  rng.shuffle(edit named)
  rows = starts.map(start => {
    Row.gives("{start / 1000}").when("zone", named).when_between("grams", start + 10, start + 990)
  })

  plan = Plan {
    inputs: [Input.integer("grams", 0, 1000 * starts.size + 999), Input.category("zone", zones)],
    documented: starts.map(start => Threshold.at_least("grams", start)),
    rows,
    budget: 4 * starts.size * zones.size + 4 * rows.size * zones.size,
    seed,
  }

  expect edges.explore(plan, point => "{point.integer("grams") / 1000}").agrees()
}
