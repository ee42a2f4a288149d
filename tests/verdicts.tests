// How the changes that were found are compared with the documentation.

import edges { Category, Input, Plan, Point, Report, Threshold, Verdict }
import random
import ./helpers { names }

fn parcels(take documented: List<Threshold>) -> Plan {
  Plan {
    inputs: [
      Input.integer("grams", 1, 30_000),
      Input.integer("cm", 1, 200),
      Input.category("zone", ["home", "europe", "world"]),
    ],
    documented,
    seed: each(0..5),
  }
}

fn verdicts(report: Report) -> List<Verdict> { report.checks.map(check => check.verdict) }

// Each undocumented boundary's input, and the number of values that it was seen at.
fn undocumented(report: Report) -> List<Text> {
  report.undocumented.map(boundary => "{boundary.input()} {boundary.place_count()}")
}

fn band(point: Point) -> Text {
  if point.integer("cm") >= 120 { return "refused" }
  if point.integer("grams") <= 2000 { "small" } else { "large" }
}

fn light() -> Threshold { Threshold.at_most("grams", 2000) }
fn long() -> Threshold { Threshold.at_least("cm", 120) }

test "right documentation agrees, though one rule hides another in places" {
  report = edges.explore(parcels([light(), long()]), band)
  expect verdicts(report) == [:confirmed, :confirmed] and report.agrees()
  expect report.checks[0].pairs.all(pair => pair.lower.point.integer("grams") == 2000)
}

test "a change that isn't mentioned is undocumented" {
  report = edges.explore(parcels([light()]), band)
  expect undocumented(report) == ["cm 1"] and not report.agrees()
  expect report.undocumented[0].pairs.all(pair => pair.upper.point.integer("cm") == 120)
}

test "a threshold that makes no difference is never observed" {
  extra = each(Threshold.at_most("grams", 10_000), Threshold.depends_on("zone"))
  report = edges.explore(parcels([light(), long(), extra]), band)
  expect verdicts(report) == [:confirmed, :confirmed, :never_observed] and not report.agrees()
}

test "a threshold with a side outside the range can't be confirmed" {
  extra = each(
    Threshold.at_most("grams", 30_000),
    Threshold.at_least("grams", 1),
    Threshold.at_least("grams", Int.min_value()),
  )

  report = edges.explore(parcels([light(), long(), extra]), band)
  expect verdicts(report) == [:confirmed, :confirmed, :out_of_range] and not report.agrees()
}

test "a change outside a threshold's conditions is undocumented" {
  report = edges.explore(parcels([light().when("zone", ["home", "europe"]), long()]), band)
  expect verdicts(report) == [:confirmed, :confirmed] and undocumented(report) == ["grams 1"]
  expect report.undocumented[0].pairs.all(pair => pair.lower.point.category("zone") == "world")
}

fn flat_abroad(point: Point) -> Text {
  if point.category("zone") == "world" { "flat rate" } else { "{point.integer("grams") <= 2000}" }
}

test "a threshold that one category lacks is flagged, unless it leaves that category out" {
  zones = Threshold.depends_on("zone")
  report = edges.explore(parcels([light(), zones]), flat_abroad)
  expect verdicts(report) == [:missing_for([Category { input: "zone", name: "world" }]), :confirmed]
  expect not report.agrees()

  expect edges.explore(parcels([light().when("zone", ["home", "europe"]), zones]), flat_abroad)
    .agrees()
}

test "a category that makes a difference has to be documented too" {
  report = edges.explore(parcels([light().when("zone", ["home", "europe"])]), flat_abroad)
  expect undocumented(report) == ["zone 1"]
}

test "a sloping boundary is one finding for each input" {
  report = edges.explore(parcels([]), point => {
    "{point.integer("grams") + 100 * point.integer("cm") <= 25_000}"
  })

  expect report.undocumented.map(boundary => boundary.input()) == ["grams", "cm"]
  expect report.undocumented.all(boundary => boundary.place_count() > 10)
}

test "a price for each step can be documented for just its part of the range" {
  by_kilo = Threshold.depends_on("grams").when_between("grams", 20_000, 30_000)
  report = edges.explore(parcels([by_kilo]), point => {
    grams = point.integer("grams")
    if grams > 20_000 { "{grams.ceil_div(1000)} kg" } else { "{grams <= 2000}" }
  })

  expect verdicts(report) == [:confirmed] and undocumented(report) == ["grams 1"]
}

fn steps_of(verdict: Verdict) -> List<Int> {
  if verdict is :shifted(shifts) { shifts.map(shift => shift.steps) } else { [] }
}

test "a change within max_shift of a threshold is that threshold shifted" {
  steps = each(-3, -1, 1, 3)
  report = edges.explore(parcels([Threshold.at_most("grams", 2000 - steps), long()]), band)
  expect verdicts(report).map(steps_of) == [[steps], []]
  expect report.undocumented.is_empty() and not report.agrees()
}

test "a change that's further away is undocumented, unless max_shift is raised" {
  plan = parcels([Threshold.at_most("grams", 2004), long()])
  report = edges.explore(plan, band)
  expect verdicts(report) == [:never_observed, :confirmed] and undocumented(report) == ["grams 1"]
  expect verdicts(edges.explore(Plan { ..plan, max_shift: 4 }, band)).map(steps_of) == [[-4], []]
}

test "a threshold can be right in one category and shifted in the others" {
  // That the answer may change anywhere doesn't excuse a threshold that's in the wrong place.
  documented: List<Threshold> = [light(), Threshold.depends_on("grams")]
  report = edges.explore(parcels(documented), point => {
    limit = match point.category("zone") {
      "europe" => 2001
      "world" => 1999
      else => 2000
    }

    "{point.category("zone")} {point.integer("grams") <= limit}"
  })

  :shifted([early, late]) = report.checks[0].verdict else panic("expected two shifts")
  expect early.steps == -1 and early.pairs.all(pair => pair.lower.point.category("zone") == "world")
  expect late.steps == 1 and late.pairs.all(pair => pair.lower.point.category("zone") == "europe")
  expect report.checks[0].pairs.any(pair => pair.lower.point.category("zone") == "home")
}

test "a second change beside a threshold that holds isn't a shift" {
  report = edges.explore(parcels([light()]), point => "{point.integer("grams") == 2000}")
  expect verdicts(report) == [:confirmed] and undocumented(report) == ["grams 1"]
}

test "a change between two missing thresholds goes to the nearer, or the first on a tie" {
  first = each(2002, 2001)
  documented = [first, 1999].map(value => Threshold.at_most("grams", value))
  report = edges.explore(parcels(documented), band)
  expect verdicts(report).map(steps_of) == if first == 2002 { [[], [1]] } else { [[-1], []] }
}

test "a limit at the very end of the range can be shifted" {
  report = edges.explore(parcels([Threshold.at_most("cm", 200)]), point => {
    "{point.integer("cm") < 200}"
  })

  expect verdicts(report).map(steps_of) == [[-1]]
}

test "a sloping boundary that crosses a threshold neither fakes a shift nor hides one" {
  steps = each(-1, 0, 1)
  plan = Plan {
    inputs: [Input.integer("length", 1, 200), Input.integer("girth", 1, 200)],
    documented: [Threshold.at_most("length", 100)],
    budget: each(2000, 6000),
    seed: each(0..5),
  }

  report = edges.explore(plan, point => {
    length = point.integer("length")
    "{length <= 100 + steps and length + point.integer("girth") <= 220}"
  })

  expect steps_of(report.checks[0].verdict) == if steps == 0 { [] } else { [steps] }
}

test "a sloping boundary fakes no shift where it crosses a row of bands" {
  plan = Plan {
    inputs: [Input.integer("x", 0, 99), Input.integer("y", 0, 99)],
    documented: List.filled_by(9, band => Threshold.at_least("x", 10 * band + 10)),
    budget: each(2000, 10_000),
    seed: each(0..5),
  }

  report = edges.explore(plan, point => {
    x = point.integer("x")
    "{x / 10 % 2 == 0 and x + point.integer("y") <= 120}"
  })

  expect verdicts(report).all(verdict => verdict is :confirmed)
}

test "a threshold that's off by one in places is shifted, though others have the same outcomes" {
  // A shop opens at 9 every day, except that on Mondays late in the year it opens at 10.
  opening = List.filled_by(7, day => Threshold.at_least("hour", 24 * day + 9))
  closing = List.filled_by(7, day => Threshold.at_least("hour", 24 * day + 17))
  plan = Plan {
    inputs: [Input.integer("hour", 0, 167), Input.integer("month", 1, 12)],
    documented: opening + closing,
    budget: 168 * 12,
  }

  report = edges.explore(plan, point => {
    hour = point.integer("hour")
    opens = if hour < 24 and point.integer("month") >= 10 { 10 } else { 9 }
    "{opens <= hour % 24 < 17}"
  })

  expect steps_of(report.checks[0].verdict) == [1] and undocumented(report) == ["month 1"]
}

test "of any number of straight bands, just those that were moved are shifted" (seed: Int) {
  var rng = random.new(seed)
  (count, outcome_count) = (1 + rng.below(20), 2 + rng.below(2))

  // Band i starts at 10 * i + 5, and from some value of y on, it may be moved by a few steps.
  moves = List.filled_by(count, _ => if rng.chance(0.3) { rng.below(7) - 3 } else { 0 })
  moved_from = List.filled_by(count, _ => rng.below(5))
  plan = Plan {
    inputs: [Input.integer("x", 0, 10 * count - 1), Input.integer("y", 0, 4)],
    documented: List.filled_by(count, band => Threshold.at_least("x", 10 * band + 5)),
  }

  report = edges.explore(plan, point => {
    (x, y) = (point.integer("x"), point.integer("y"))
    band = x / 10
    start = 10 * band + 5 + if y >= moved_from[band] { moves[band] } else { 0 }
    "{(if x >= start { band + 1 } else { band }) % outcome_count}"
  })

  for band, steps in moves {
    verdict = report.checks[band].verdict
    expect if steps == 0 { verdict is :confirmed } else { steps_of(verdict) == [steps] }
  }
}

test "a condition on an integer includes both of its ends, and nothing beyond them" {
  (low, high) = each((4, 7), (3, 7), (4, 8))
  plan = Plan {
    inputs: [Input.integer("x", 0, 9), Input.integer("y", 0, 9)],
    documented: [Threshold.at_least("x", 5).when_between("y", 4, 7), Threshold.depends_on("y")],
  }

  report = edges.explore(plan, point => {
    "{point.integer("x") >= 5 and low <= point.integer("y") <= high}"
  })

  expect undocumented(report) == if (low, high) == (4, 7) { [] } else { ["x 1"] }
}

test "a step into or out of a condition on a threshold's own input is undocumented" {
  plan = Plan {
    inputs: [Input.integer("n", 0, 9)],
    documented: [Threshold.depends_on("n").when_between("n", 4, 7)],
  }

  report = edges.explore(plan, point => "{point.integer("n").clamp(3, 8)}")
  expect report.checks[0].pairs.map(pair => pair.lower.point.integer("n")) == [4, 5, 6]
  expect report.undocumented.map(boundary => boundary.pairs[0].lower.point.integer("n")) == [3, 7]
}

test "a threshold can be missing for any one of many categories" {
  countries = names("c", 40)
  name = countries[each(0..40)]
  plan = Plan {
    inputs: [Input.integer("age", 0, 30), Input.category("country", countries)],
    documented: [Threshold.at_least("age", 18), Threshold.depends_on("country")],
  }

  report = edges.explore(plan, point => {
    "{point.integer("age") >= 18 and point.category("country") != name}"
  })

  expect verdicts(report) == [:missing_for([Category { input: "country", name }]), :confirmed]
}
