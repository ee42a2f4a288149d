// The rules in NOTES.md, on generated plans and functions. The checks only use what the function
// itself was called with, and plain arithmetic.

import edges { Input, Pair, Plan, Point, Report, Threshold }
import random

const colors: List<Text> = ["red", "green", "blue"]

type Below<n> = Int where 0 <= it < n
type Width = single | narrow(Below<12>) | up_to(Int)

data Span { start: Int, width: Width }

fn Span.ends(self) -> (Int, Int) {
  match @width {
    :single => (@start, @start)
    :narrow(steps) => {
      low = min(@start, Int.max_value() - steps)
      (low, low + steps)
    }
    :up_to(end) => (min(@start, end), max(@start, end))
  }
}

// A threshold near the start of one of the two spans, which may be for only one color.
data Documented { on_y: Bool, is_at_most: Bool, offset: Below<16>, color: Below<3>? }

type Shape = steps | slope | stripes | noise

data Case {
  x: Span,
  y: Span,
  documented: List<Documented>,
  shape: Shape,
  spare_budget: Below<500>,
  max_shift: Size,
  seed: Int,
}

data Call { x: Int, y: Int, color: Int }

fn Case.value_of(self, documented: Documented) -> Int {
  (low, _) = if documented.on_y { @y.ends() } else { @x.ends() }
  Int((i128(low) + documented.offset - 2).clamp(Int.min_value(), Int.max_value()))
}

fn Case.plan(self) -> Plan {
  thresholds = @documented.map(each_one => {
    (name, value) = (if each_one.on_y { "y" } else { "x" }, @value_of(each_one))
    threshold = if each_one.is_at_most {
      Threshold.at_most(name, value)
    } else {
      Threshold.at_least(name, value)
    }

    if each_one.color is some(color) { threshold.when("color", [colors[color]]) } else { threshold }
  })

  Plan {
    inputs: [
      Input.integer("x", @x.ends().0, @x.ends().1),
      Input.integer("y", @y.ends().0, @y.ends().1),
      Input.category("color", colors),
    ],
    documented: thresholds,
    budget: 3 * thresholds.size + @spare_budget,
    max_shift: @max_shift,
    seed: @seed,
  }
}

fn Case.outcome(self, call: Call) -> Text {
  (x, y) = (i128(call.x) - @x.ends().0, i128(call.y) - @y.ends().0)
  match @shape {
    :steps => "{x > 3} {y > 5}"
    :slope => "{x + y > 8 + call.color}"
    :stripes => "{x / 3 % 2}"
    :noise => {
      var rng = random.new(x * 1009 + y * 13 + call.color)
      "{rng.below(3)}"
    }
  }
}

fn call_at(point: Point) -> Call {
  color = colors.find(point.category("color")) else panic("an undeclared color")
  Call { x: point.integer("x"), y: point.integer("y"), color }
}

fn Case.run(self) -> (Report, List<Call>) {
  var calls = List<Call>()
  report = edges.explore(@plan(), point => {
    calls.push(call_at(point))
    @outcome(call_at(point))
  })

  (report, calls)
}

fn ends_of(pair: Pair) -> (Call, Call) { (call_at(pair.lower.point), call_at(pair.upper.point)) }

test "no call leaves the ranges, repeats another or exceeds the budget" (case: Case) {
  (report, calls) = case.run()
  ((x_low, x_high), (y_low, y_high)) = (case.x.ends(), case.y.ends())
  expect calls.all(call => x_low <= call.x <= x_high and y_low <= call.y <= y_high)
  expect Set.of(calls).size == calls.size and report.probe_count == calls.size

  // Capping each width keeps the product in range, and still above any budget.
  points = min(i128(x_high) - x_low + 1, 1 << 40) * min(i128(y_high) - y_low + 1, 1 << 40) * 3
  expect calls.size == min(points, case.plan().budget)
  expect report.is_exhaustive == (calls.size == points)
}

test "the pairs are just the neighboring calls with different outcomes" (case: Case) {
  (report, calls) = case.run()
  var expected = Set<(Call, Call)>()
  for a in calls {
    for b in calls {
      steps = [i128(b.x) - a.x, i128(b.y) - a.y, i128(b.color) - a.color]
      if steps.has(1)
          and steps.count(step => step == 0) == 2
          and case.outcome(a) != case.outcome(b) {
        expected.add((a, b))
      }
    }
  }

  expect Set.of(report.pairs.map(ends_of)) == expected and report.pairs.size == expected.size
  for pair in report.pairs {
    expect pair.lower.outcome == case.outcome(call_at(pair.lower.point))
    expect pair.upper.outcome == case.outcome(call_at(pair.upper.point))
  }
}

test "each threshold is tried at its value and on both sides, with the other inputs alike" (
  case: Case,
) {
  (_, calls) = case.run()
  made = Set.of(calls)
  for documented in case.documented {
    (low, high) = if documented.on_y { case.y.ends() } else { case.x.ends() }
    value = i128(case.value_of(documented))
    wanted = [value - 1, value, value + 1].filter(n => low <= n <= high).map(n => Int(n))
    expect wanted.is_empty() or calls.any(call => {
      (documented.color else call.color) == call.color and wanted.all(n => {
        made.has(if documented.on_y { Call { ..call, y: n } } else { Call { ..call, x: n } })
      })
    })
  }
}

fn Case.is_claimed_by(self, documented: Documented, pair: Pair) -> Bool {
  (lower, upper) = ends_of(pair)
  (below, above) = if documented.on_y { (lower.y, upper.y) } else { (lower.x, upper.x) }
  below != above
    and (documented.color else lower.color) == lower.color
    and @value_of(documented) == if documented.is_at_most { below } else { above }
}

test "each pair that the documentation doesn't claim is flagged once" (case: Case) {
  (report, _) = case.run()
  var flagged = report.undocumented.flat_map(boundary => boundary.pairs)
  for index, check in report.checks {
    claimed = report.pairs.filter(pair => case.is_claimed_by(case.documented[index], pair))
    expect check.pairs.map(ends_of) == claimed.map(ends_of)
    if claimed.is_empty() { expect check.verdict is not :confirmed }
    if check.verdict is :shifted(shifts) { flagged.append(shifts.flat_map(shift => shift.pairs)) }
  }

  strays =
    report.pairs.filter(pair => not case.documented.any(one => case.is_claimed_by(one, pair)))
  expect Set.of(flagged.map(ends_of)) == Set.of(strays.map(ends_of)) and flagged.size == strays.size
  if not strays.is_empty() { expect not report.agrees() }
}

test "the same plan makes the same calls and the same report" (case: Case) {
  (first, first_calls) = case.run()
  (second, second_calls) = case.run()
  expect first_calls == second_calls and first == second and "{first}" == "{second}"
  expect first.as_tests("f") == second.as_tests("f")
}
