// Tariffs where another rule hides a threshold in much of each category.

import edges { Category, Input, Plan, Point, Threshold, Verdict }
import random
import ./helpers { names }

test "a weight band isn't missing for the countries that take shorter parcels" {
  countries = names("c", 27)
  strict = List.filled_by(13, index => countries[2 * index + 1])
  lenient = countries.filter(country => not strict.has(country))
  plan = Plan {
    inputs: [
      Input.integer("grams", 1, 30_000),
      Input.integer("cm", 1, 200),
      Input.category("country", countries),
    ],
    documented: [
      Threshold.at_most("grams", 2000),
      Threshold.at_most("cm", 60).when("country", strict),
      Threshold.at_most("cm", 150).when("country", lenient),
      Threshold.depends_on("country"),
    ],
    seed: each(0..10),
  }

  report = edges.explore(plan, point => {
    longest = if strict.has(point.category("country")) { 60 } else { 150 }
    if point.integer("cm") > longest { "refused" } else { "{point.integer("grams") <= 2000}" }
  })

  expect report.checks[0].verdict == :confirmed and report.agrees()
}

// Weight bands for every country and service. Each country also has one of a few limits on length,
// either way up, which refuses from a tenth to four fifths of all parcels.
data Tariff { plan: Plan, bands: List<Int>, limits: Map<Text, Threshold> }

fn Tariff.new(seed: Int) -> Tariff {
  var rng = random.new(seed)
  countries = names("c", 2 + rng.below(29))
  services = names("s", 1 + rng.below(3))
  bands = List.filled_by(1 + rng.below(2), index => 10_000 * index + 1 + rng.below(9000))
  tiers = List.filled_by(2 + rng.below(2), _ => {
    refused = 100 + rng.below(700)
    if rng.chance(0.5) {
      Threshold.at_least("mm", refused)
    } else {
      Threshold.at_most("mm", 1000 - refused)
    }
  })

  limits = Map.of(countries, country => (country, tiers[rng.below(tiers.size)]))
  var documented = bands.map(band => Threshold.at_most("grams", band))
  documented.push(Threshold.depends_on("country"))
  for tier in tiers {
    members = countries.filter(country => limits[country] == tier)
    if not members.is_empty() { documented.push(tier.when("country", members)) }
  }

  inputs: List<Input> = [
    Input.integer("grams", 1, 30_000),
    Input.integer("mm", 1, 1000),
    Input.category("country", countries),
    Input.category("service", services),
  ]

  Tariff { plan: Plan { inputs, documented, seed }, bands, limits }
}

fn Tariff.price(self, point: Point, grams: Int) -> Text {
  country = point.category("country")
  is_taken = match @limits[country].rule {
    :at_least(shortest) => point.integer("mm") >= shortest
    :at_most(longest) => point.integer("mm") <= longest
    :any_change => panic("a limit has a value")
  }

  if is_taken { "{country} {@bands.count(band => grams > band)}" } else { "refused" }
}

// The seeds are fixed, since a sample can always be unlucky, or end in the middle of a hunt.
test "a right tariff agrees, whatever hides its bands in each country" {
  tariff = Tariff(each(0..40))
  report = edges.explore(tariff.plan, point => tariff.price(point, point.integer("grams")))
  expect report.checks.all(check => check.verdict is :confirmed) and report.agrees()
}

test "a band that one country really lacks is flagged for just that one" {
  tariff = Tariff(each(0..40))
  report = edges.explore(tariff.plan, point => {
    grams = point.integer("grams")
    is_lacking = point.category("country") == "c1"
    tariff.price(point, if is_lacking { max(grams, tariff.bands[0] + 1) } else { grams })
  })

  expect report.checks[0].verdict == :missing_for([Category { input: "country", name: "c1" }])
}

test "a band that's a few grams off in any one country is shifted, whatever hides it there" {
  seed = each(0..60)
  tariff = Tariff(seed)
  var rng = random.new(-seed)
  countries = tariff.limits.keys()
  (odd_one, index) = (countries[rng.below(countries.size)], rng.below(tariff.bands.size))
  (band, steps) = (tariff.bands[index], [-3, -2, -1, 1, 2, 3][rng.below(6)])
  report = edges.explore(tariff.plan, point => {
    grams = point.integer("grams")
    is_off = point.category("country") == odd_one and (grams - band).abs() < 10
    tariff.price(point, if is_off { grams - steps } else { grams })
  })

  :shifted([shift]) = report.checks[index].verdict else panic("expected one shift")
  expect shift.steps == steps
  expect shift.pairs.all(pair => pair.lower.point.category("country") == odd_one)
}
