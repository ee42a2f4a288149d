// Checks a rate card with thousands of rows, which has one mistake, on the budget that README.md
// says to allow.

import edges { Input, Plan, Row }

const zone_count = 1000

fn main() -> u8 {
  zones = List.filled_by(zone_count, index => "z{index}")
  var rows: List<Row> = [Row.gives("refused").when_between("grams", 5000, 30_000)]
  for zone in zones {
    for band in 0..5 {
      row = Row.gives("{zone} {band}").when("zone", [zone])
      rows.push(row.when_between("grams", 1000 * band, 1000 * band + 999))
    }
  }

  // Each band borders the next row in its zone, and the same band in the next zone.
  border_count = 5 * zone_count + 5 * (zone_count - 1)
  plan = Plan {
    inputs: [Input.integer("grams", 0, 30_000), Input.category("zone", zones)],
    rows,
    budget: 4 * rows.size + 4 * (zone_count - 1) + 4 * border_count,
  }

  report = edges.explore(plan, point => {
    (grams, zone) = (point.integer("grams"), point.category("zone"))
    if grams == 2999 and zone == "z777" { return "z777 3" }
    if grams < 5000 { "{zone} {grams / 1000}" } else { "refused" }
  }) catch e {
    Log.line("the plan was refused: {e}")
    return 1
  }

  Console.print("{report}")
  flagged = report.rows.filter(check => check.verdict is not :confirmed)
  is_kept = report.as_tests("price").contains(`expect price(2999, "z777") == "z777 2"`)
  if flagged is [check] and check.row.outcome == "z777 2" and is_kept { 0 } else { 1 }
}
