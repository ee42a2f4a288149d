// Each undocumented edge that isn't part of a slope is a finding, and is kept as a test.

import edges { Input, Plan, Report, Threshold }
import random
import ./helpers { names }

fn is_token_byte(byte: Int) -> Bool {
  byte is 33 | 35..=39 | 42..=43 | 45..=46 | 48..=57 | 65..=90 | 94..=122 | 124 | 126
}

test "a check for a byte in nine ranges has all of its 18 edges kept" {
  report = edges.explore(Plan { inputs: [Input.integer("byte", 0, 255)] }, point => {
    if is_token_byte(point.integer("byte")) { "yes" } else { "no" }
  })

  lower_bytes: List<Int> = [
    32, 33, 34, 39, 41, 43, 44, 46, 47, 57, 64, 90, 93, 122, 123, 124, 125, 126,
  ]
  expect report.undocumented.map(boundary => boundary.pairs[0].lower.point.integer("byte"))
    == lower_bytes
  expect report.examples().map(pair => pair.lower.point.integer("byte")) == lower_bytes
  expect report.as_tests("is_token").lines().count(line => line.starts_with("expect")) == 36
  expect lower_bytes.all(
    byte => "{report}".contains("undocumented: byte between {byte} and {byte + 1}\n")
  )
}

// Each kind has its own stripes in x, and a limit on y cuts them all off. Some are documented.
test "every straight edge that's found is kept, however many there are" (seed: Int) {
  var rng = random.new(seed)
  kinds = names("k", 1 + rng.below(3))
  starts = Map.of(kinds, kind => (kind, List.filled_by(rng.below(40), _ => 1 + rng.below(99))))
  (outcome_count, highest_y) = (2 + rng.below(2), rng.below(6))
  stated = starts["k0"].filter(_ => rng.chance(0.2))
  plan = Plan {
    inputs: [Input.integer("x", 0, 99), Input.integer("y", 0, 5), Input.category("kind", kinds)],
    documented: stated.map(start => Threshold.at_least("x", start)),
    budget: 120 + rng.below(2000),
    max_shift: 0,
    seed,
  }

  report = edges.explore(plan, point => {
    stripe = starts[point.category("kind")].count(start => point.integer("x") >= start)
    "{if point.integer("y") > highest_y { 0 } else { stripe % outcome_count }}"
  })

  expect report.undocumented.all(boundary => boundary.place_count() == 1)

  (examples, tests) = (report.examples(), report.as_tests("f"))
  for pair in report.pairs.filter(pair => pair.input() == "x") {
    x = pair.lower.point.integer("x")
    kept = examples.first_where(example => {
      example.input() == "x"
        and example.lower.point.integer("x") == x
        and (example.lower.outcome, example.upper.outcome)
          == (pair.lower.outcome, pair.upper.outcome)
    }) else panic("{pair} has no example")

    rest = "{kept.lower.point.integer("y")}, \"{kept.lower.point.category("kind")}\") =="
    expect tests.contains(
      "expect f({x}, {rest} \"{pair.lower.outcome}\"\nexpect f({x + 1}, {rest} \"{pair.upper.outcome}\"\n"
    )
  }
}

fn triangle(take documented: List<Threshold>) -> Report {
  inputs: List<Input> = [Input.integer("x", 0, 100), Input.integer("y", 0, 100)]
  edges.explore(Plan { inputs, documented, budget: 20_000 }, point => {
    if point.integer("x") + point.integer("y") <= 100 { "in" } else { "out" }
  })
}

test "a limit on a sum is one finding for each input" {
  report = triangle([])
  expect report.undocumented.size == 2 and report.examples().size == 4
  expect "{report}".contains("undocumented: x at 100 places between 0 and 100\n")
  expect "{report}".contains("undocumented: y at 100 places between 0 and 100\n")
}

test "a documented input can move a slope, and a few values of one are kept apart" {
  (last_documented, places) = each((0, [100]), (94, [6]), (95, [1, 1, 1, 1, 1]))
  report = triangle([
    Threshold.depends_on("y"),
    Threshold.depends_on("x").when_between("x", 0, last_documented),
  ])

  expect report.undocumented.map(boundary => boundary.place_count()) == places
}
