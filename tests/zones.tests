// A threshold has to be seen in every category that it covers, before it's confirmed.

import edges { Category, Input, Plan, Point, Report, Threshold }
import random
import ./helpers { fare_from, names, numbered, parcel_inputs }

fn thresholds_plan(seed: Int) -> Plan {
  var documented = [500, 2000, 5000, 10_000, 20_000].map(most => Threshold.at_most("grams", most))
  documented.append([Threshold.at_most("length", 120), Threshold.depends_on("zone")])
  Plan { inputs: parcel_inputs(), documented, seed }
}

fn postage(point: Point, third_limit_in_z23: Int) -> Text {
  (grams, zone) = (point.integer("grams"), point.category("zone"))
  if point.integer("length") > 120 or grams > 20_000 { return "refused" }

  limits = [500, 2000, if zone == "z23" { third_limit_in_z23 } else { 5000 }, 10_000]
  "{zone} {limits.count(limit => grams > limit)}"
}

test "a band that ends a gram early in one zone of forty is shifted" {
  report = edges.explore(thresholds_plan(each(0..50)), point => postage(point, 4999))
  expect not report.agrees()

  :shifted([shift]) = report.checks[2].verdict else panic("expected one shift")
  expect shift.steps == -1 and shift.pairs.all(pair => {
    pair.lower.point.category("zone") == "z23"
      and pair.lower.point.integer("grams") == 4999
      and pair.upper.point.integer("grams") == 5000
  })

  expect "{report}".lines().has("shifted by -1 in places: grams <= 5000")
}

test "a right tariff agrees, with each threshold seen in all forty zones" {
  report = edges.explore(thresholds_plan(each(0..50)), point => postage(point, 5000))
  expect report.agrees()
  for check in report.checks[..6] {
    expect Set.of(check.pairs.map(pair => pair.lower.point.category("zone")))
      == Set.of(names("z", 40))
  }
}

fn child_fare(point: Point) -> Text { fare_from(12, point) }

// Its budget only covers the promised probes, which are all on the first line.
fn short_fare_plan(take lines: List<Text>) -> Plan {
  Plan {
    inputs: [Input.integer("age", 0, 120), Input.category("line", lines)],
    documented: [Threshold.at_least("age", 12)],
    budget: 3,
  }
}

test "a threshold isn't confirmed until it's been checked on every line" {
  plan = short_fare_plan(["bus", "ferry", "tram"])
  report = edges.explore(plan, child_fare)
  expect not report.agrees() and report.examples() == report.pairs
  expect "{report}" == """
    not checked for line = ferry, line = tram: age >= 12
    1 pair from 3 probes, a sample of the space
    """

  longer = edges.explore(Plan { inputs: plan.inputs, documented: plan.documented }, child_fare)
  expect longer.checks[0].verdict == :confirmed and longer.agrees()
}

test "the categories that a threshold leaves out don't have to be checked" {
  documented: List<Threshold> = [Threshold.at_least("age", 12).when("line", ["bus"])]
  report =
    edges.explore(Plan { ..short_fare_plan(["bus", "ferry", "tram"]), documented }, child_fare)
  expect report.checks[0].verdict == :confirmed and report.agrees()
}

test "the verdict has all of the unchecked categories, and five are printed" {
  lines: List<Text> = ["a", "b", "c", "d", "e", "f", "g", "h"]
  (count, rest) = each((8, " and 2 more"), (7, " and 1 more"), (6, ""))
  report = edges.explore(short_fare_plan(copy lines[..count]), child_fare)
  expect report.checks[0].verdict
    == :unchecked_for(lines[1..count].map(name => Category { input: "line", name }))
  expect "{report}".lines()[0]
    == "not checked for line = b, line = c, line = d, line = e, line = f{rest}: age >= 12"
}

test "unchecked categories are in declared order, whatever order a condition names them in" {
  plan = Plan {
    inputs: [
      Input.category("line", ["tram", "ferry", "bus", "coach"]),
      Input.integer("age", 0, 120),
      Input.category("day", ["week", "weekend"]),
    ],
    documented: [Threshold.at_least("age", 12).when("line", ["coach", "bus", "tram"])],
    budget: 3,
  }

  expect "{edges.explore(plan, child_fare)}".lines()[0]
    == "not checked for line = tram, line = bus, day = weekend: "
      + "age >= 12 when line is coach or bus or tram"
}

// README.md gives this as the budget to allow.
test "four probes for each threshold in each category are enough to confirm them" (seed: Int) {
  var rng = random.new(seed)
  counts = List.filled_by(1 + rng.below(3), _ => 1 + rng.below(60))
  var inputs: List<Input> = [Input.integer("grams", 0, 9999)]
  for index, count in counts { inputs.push(numbered("in{index}", "c", count)) }

  bands = List.filled_by(1 + rng.below(6), band => 1000 * band + 1000)
  documented = bands.map(band => Threshold.at_least("grams", band))
  plan = Plan { inputs, documented, budget: 4 * bands.size * counts.sum(), seed }
  report = edges.explore(plan, point => "{bands.count(band => point.integer("grams") >= band)}")
  expect report.agrees()
}
