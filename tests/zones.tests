// A threshold has to be checked in every category that it covers, within the default budget.

import edges { Input, Plan, Point, Threshold }

fn zones() -> List<Text> { List.filled_by(40, index => "z{index}") }

fn postage_plan(seed: Int) -> Plan {
  var documented = [500, 2000, 5000, 10_000, 20_000].map(most => Threshold.at_most("grams", most))
  documented.append([Threshold.at_most("length", 120), Threshold.depends_on("zone")])
  inputs: List<Input> = [
    Input.integer("grams", 1, 30_000),
    Input.integer("length", 1, 200),
    Input.category("zone", zones()),
  ]

  Plan { inputs, documented, seed }
}

fn postage(point: Point, third_limit_in_z23: Int) -> Text {
  (grams, zone) = (point.integer("grams"), point.category("zone"))
  if point.integer("length") > 120 or grams > 20_000 { return "refused" }

  limits = [500, 2000, if zone == "z23" { third_limit_in_z23 } else { 5000 }, 10_000]
  "{zone} {limits.count(limit => grams > limit)}"
}

test "a band that ends a gram early in one zone of forty is shifted" {
  report = edges.explore(postage_plan(each(0..50)), point => postage(point, 4999))
  expect not report.agrees()

  :shifted([shift]) = report.checks[2].verdict else panic("expected one shift")
  expect shift.steps == -1 and shift.pairs.all(pair => {
    pair.lower.point.category("zone") == "z23"
      and pair.lower.point.integer("grams") == 4999
      and pair.upper.point.integer("grams") == 5000
  })

  expect "{report}".lines().has("shifted by -1 in places: grams <= 5000")
}

test "a right tariff agrees, with each threshold seen in all forty zones" {
  report = edges.explore(postage_plan(each(0..50)), point => postage(point, 5000))
  expect report.agrees()
  for check in report.checks[..6] {
    expect Set.of(check.pairs.map(pair => pair.lower.point.category("zone"))) == Set.of(zones())
  }
}
