// A limit on length, beside a limit on a sum whose boundary slopes past it.

import edges { Input, Plan, Report, Threshold }
import ./cases

fn girth_plan(budget: Size, seed: Int) -> Plan {
  Plan {
    inputs: [Input.integer("length", 1, 150), Input.integer("width", 1, 100)],
    documented: [
      Threshold.at_most("length", 120),
      Threshold.depends_on("length"),
      Threshold.depends_on("width"),
    ],
    budget,
    seed,
  }
}

fn report_on(plan: Plan, accepts: fn(Int, Int) -> Bool) -> Report {
  cases.run(plan, values => if accepts(values[0], values[1]) { "accepted" } else { "refused" }).0
}

test "a limit on a sum doesn't hide a threshold that's shifted for some widths" {
  report = report_on(girth_plan(each(15_000, 2000), each(0..50)), (length, width) => {
    length <= (if width > 30 { 119 } else { 120 }) and length + width <= 170
  })

  expect "{report}".contains("shifted by -1 in places: length <= 120\n") and not report.agrees()
  expect report.as_tests("f").contains("expect f(119, ")
}

test "a slope that only passes a right threshold isn't a shift, however steep it is" {
  (per_length, per_width, limit, budget) =
    each((1, 1, 170, 2000), (1, 1, 170, 15_000), (1, 3, 270, 15_000), (3, 1, 410, 15_000))
  report = report_on(girth_plan(budget, each(0..50)), (length, width) => {
    length <= 120 and per_length * length + per_width * width <= limit
  })

  expect report.agrees()
}
