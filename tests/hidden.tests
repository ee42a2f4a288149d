// Right documentation, where another rule hides a threshold in much of each category.

import edges { Input, Plan, Threshold }

test "a weight band isn't missing for the countries that take shorter parcels" {
  countries = List.filled_by(27, index => "c{index}")
  strict = List.filled_by(13, index => countries[2 * index + 1])
  lenient = countries.filter(country => not strict.has(country))
  plan = Plan {
    inputs: [
      Input.integer("grams", 1, 30_000),
      Input.integer("cm", 1, 200),
      Input.category("country", countries),
    ],
    documented: [
      Threshold.at_most("grams", 2000),
      Threshold.at_most("cm", 60).when("country", strict),
      Threshold.at_most("cm", 150).when("country", lenient),
      Threshold.depends_on("country"),
    ],
    seed: each(0..10),
  }

  report = edges.explore(plan, point => {
    longest = if strict.has(point.category("country")) { 60 } else { 150 }
    if point.integer("cm") > longest { "refused" } else { "{point.integer("grams") <= 2000}" }
  })

  expect report.checks[0].verdict == :confirmed and report.agrees()
}
