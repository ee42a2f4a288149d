// The rules in NOTES.md, on ranges that may reach the ends of Int. any_plan.tests has more kinds of
// plan, but keeps to small numbers, since its model would overflow. So the checks here do their own
// arithmetic, in i128.

import edges { Input, Pair, Plan, Point, Report, Threshold }
import random

const colors: List<Text> = ["red", "green", "blue"]

type Below<n> = Int where 0 <= it < n
type Width = single | few(Below<12>) | up_to(Int)

data Span { start: Int, width: Width }

fn Span.ends(self) -> (Int, Int) {
  match @width {
    :single => (@start, @start)
    :few(steps) => {
      low = min(@start, Int.max_value() - steps)
      (low, low + steps)
    }
    :up_to(end) => (min(@start, end), max(@start, end))
  }
}

// A threshold near the start of one of the two spans, which may be for only one color.
data Documented { on_y: Bool, is_at_most: Bool, offset: Below<16>, color: Below<3>? }

type Shape = steps | slope | stripes | noise

data Extreme {
  x: Span,
  y: Span,
  documented: List<Documented>,
  shape: Shape,
  spare_budget: Below<500>,
  max_shift: Size,
  seed: Int,
}

data Arguments { x: Int, y: Int, color: Int }

fn Extreme.value_of(self, documented: Documented) -> Int {
  (low, _) = if documented.on_y { @y.ends() } else { @x.ends() }
  Int((i128(low) + documented.offset - 2).clamp(Int.min_value(), Int.max_value()))
}

fn Extreme.plan(self) -> Plan {
  thresholds = @documented.map(each_one => {
    (name, value) = (if each_one.on_y { "y" } else { "x" }, @value_of(each_one))
    threshold = if each_one.is_at_most {
      Threshold.at_most(name, value)
    } else {
      Threshold.at_least(name, value)
    }

    if each_one.color is some(color) { threshold.when("color", [colors[color]]) } else { threshold }
  })

  Plan {
    inputs: [
      Input.integer("x", @x.ends().0, @x.ends().1),
      Input.integer("y", @y.ends().0, @y.ends().1),
      Input.category("color", colors),
    ],
    documented: thresholds,
    budget: 3 * thresholds.size + @spare_budget,
    max_shift: @max_shift,
    seed: @seed,
  }
}

fn Extreme.outcome(self, call: Arguments) -> Text {
  (x, y) = (i128(call.x) - @x.ends().0, i128(call.y) - @y.ends().0)
  match @shape {
    :steps => "{x > 3} {y > 5}"
    :slope => "{x + y > 8 + call.color}"
    :stripes => "{x / 3 % 2}"
    :noise => {
      var rng = random.new(x * 1009 + y * 13 + call.color)
      "{rng.below(3)}"
    }
  }
}

fn arguments_at(point: Point) -> Arguments {
  color = colors.find(point.category("color")) else panic("an undeclared color")
  Arguments { x: point.integer("x"), y: point.integer("y"), color }
}

fn Extreme.run(self) -> (Report, List<Arguments>) {
  var calls = List<Arguments>()
  report = edges.explore(@plan(), point => {
    calls.push(arguments_at(point))
    @outcome(arguments_at(point))
  })

  (report, calls)
}

fn points_of(pair: Pair) -> (Arguments, Arguments) {
  (arguments_at(pair.lower.point), arguments_at(pair.upper.point))
}

test "no call leaves the ranges, repeats another or exceeds the budget" (extreme: Extreme) {
  (report, calls) = extreme.run()
  ((x_low, x_high), (y_low, y_high)) = (extreme.x.ends(), extreme.y.ends())
  expect calls.all(call => x_low <= call.x <= x_high and y_low <= call.y <= y_high)
  expect Set.of(calls).size == calls.size and report.probe_count == calls.size

  // Capping each width keeps the product in range, and still above any budget.
  points = min(i128(x_high) - x_low + 1, 1 << 40) * min(i128(y_high) - y_low + 1, 1 << 40) * 3
  expect calls.size == min(points, extreme.plan().budget)
  expect report.is_exhaustive == (calls.size == points)
}

test "the pairs are just the neighboring calls with different outcomes" (extreme: Extreme) {
  (report, calls) = extreme.run()
  var expected = Set<(Arguments, Arguments)>()
  for a in calls {
    for b in calls {
      steps = [i128(b.x) - a.x, i128(b.y) - a.y, i128(b.color) - a.color]
      if steps.has(1)
          and steps.count(step => step == 0) == 2
          and extreme.outcome(a) != extreme.outcome(b) {
        expected.add((a, b))
      }
    }
  }

  expect Set.of(report.pairs.map(points_of)) == expected and report.pairs.size == expected.size
  for pair in report.pairs {
    expect pair.lower.outcome == extreme.outcome(arguments_at(pair.lower.point))
    expect pair.upper.outcome == extreme.outcome(arguments_at(pair.upper.point))
  }
}

test "each threshold is tried at its value and on both sides, with the other inputs alike" (
  extreme: Extreme,
) {
  (_, calls) = extreme.run()
  made = Set.of(calls)
  for documented in extreme.documented {
    (low, high) = if documented.on_y { extreme.y.ends() } else { extreme.x.ends() }
    value = i128(extreme.value_of(documented))
    wanted = [value - 1, value, value + 1].filter(n => low <= n <= high).map(n => Int(n))
    expect wanted.is_empty() or calls.any(call => {
      (documented.color else call.color) == call.color and wanted.all(n => {
        made.has(
          if documented.on_y { Arguments { ..call, y: n } } else { Arguments { ..call, x: n } }
        )
      })
    })
  }
}

fn Extreme.is_claimed_by(self, documented: Documented, pair: Pair) -> Bool {
  (lower, upper) = points_of(pair)
  (below, above) = if documented.on_y { (lower.y, upper.y) } else { (lower.x, upper.x) }
  below != above
    and (documented.color else lower.color) == lower.color
    and @value_of(documented) == if documented.is_at_most { below } else { above }
}

test "each pair that the documentation doesn't claim is flagged once" (extreme: Extreme) {
  (report, _) = extreme.run()
  var flagged = report.undocumented.flat_map(boundary => boundary.pairs)
  for index, check in report.checks {
    claimed = report.pairs.filter(pair => extreme.is_claimed_by(extreme.documented[index], pair))
    expect check.pairs.map(points_of) == claimed.map(points_of)
    if claimed.is_empty() { expect check.verdict is not :confirmed }
    if check.verdict is :shifted(shifts) { flagged.append(shifts.flat_map(shift => shift.pairs)) }
  }

  undocumented =
    report.pairs.filter(pair => not extreme.documented.any(one => extreme.is_claimed_by(one, pair)))
  expect Set.of(flagged.map(points_of)) == Set.of(undocumented.map(points_of))
    and flagged.size == undocumented.size
  if not undocumented.is_empty() { expect not report.agrees() }
}

test "the same plan makes the same calls and the same report" (extreme: Extreme) {
  (first, first_calls) = extreme.run()
  (second, second_calls) = extreme.run()
  expect first_calls == second_calls and first == second and "{first}" == "{second}"
  expect first.as_tests("f") == second.as_tests("f")
}
