// Tables whose function is off by one where two rows meet.

import edges { Input, Plan, Report, Row }
import ./advice { advised }
import ./cases
import ./model { Values }

const band_limits = [0, 500, 2000, 5000, 10_000, 20_000]

fn parcel_plan(longest: Int, seed: Int) -> Plan {
  refusals: List<Row> = [
    Row.gives("refused").when_between("length", 121, longest),
    Row.gives("refused").when_between("grams", 20_001, 30_000),
  ]

  bands = List.filled_by(5, band => {
    row = Row.gives("band {band + 1}").when_between("length", 1, 120)
    row.when_between("grams", band_limits[band] + 1, band_limits[band + 1])
  })

  inputs: List<Input> = [
    Input.integer("grams", 1, 30_000),
    Input.integer("length", 1, longest),
    Input.category("zone", List.filled_by(40, index => "z{index}")),
  ]

  Plan { inputs, rows: refusals + bands, seed }
}

// The lax zone takes a gram too much.
fn parcel(values: Values, lax_zone: Int?) -> Text {
  heaviest = if lax_zone == values[2] { 20_001 } else { 20_000 }
  if values[1] > 120 or values[0] > heaviest { return "refused" }
  "band {band_limits[..5].count(limit => values[0] > limit)}"
}

fn flags_the_gram(plan: Plan, zone: Int) -> Bool {
  (report, _) = cases.run(plan, values => parcel(values, zone))
  :contradicted(probes) = report.rows[1].verdict else return false
  probes.all(it => it.point.integer("grams") == 20_001 and it.point.category("zone") == "z{zone}")
    and report.rows.count(check => check.verdict is :confirmed) == 6
    and not report.agrees()
}

test "a gram too many in one zone is flagged, however far another row's range reaches" {
  plan = parcel_plan(each(300, 1000), each(0..50))
  expect flags_the_gram(plan, 31) and flags_the_gram(advised(plan), 31)
}

test "a gram too many is flagged in whichever zone it is" {
  expect flags_the_gram(parcel_plan(300, 0), each(0..40))
}

test "the same table agrees if no zone takes too much" {
  plan = parcel_plan(300, each(0..50))
  (report, _) = cases.run(each(plan, advised(plan)), values => parcel(values, none))
  expect report.agrees() and "{report}".lines()[0] == "rows confirmed: 7 of 7"
}
