// A limit on length, beside a limit on a sum whose boundary slopes past it.

import edges { Input, Plan, Report, Threshold }
import random { Rng }
import ./cases

fn girth_plan(budget: Size, seed: Int) -> Plan {
  Plan {
    inputs: [Input.integer("length", 1, 150), Input.integer("width", 1, 100)],
    documented: [
      Threshold.at_most("length", 120),
      Threshold.depends_on("length"),
      Threshold.depends_on("width"),
    ],
    budget,
    seed,
  }
}

fn report_on(plan: Plan, accepts: fn(Int, Int) -> Bool) -> Report {
  cases.run(plan, values => if accepts(values[0], values[1]) { "accepted" } else { "refused" }).0
}

test "a limit on a sum doesn't hide a threshold that's shifted for some widths" {
  report = report_on(girth_plan(each(15_000, 2000), each(0..50)), (length, width) => {
    length <= (if width > 30 { 119 } else { 120 }) and length + width <= 170
  })

  expect "{report}".contains("shifted by -1 in places: length <= 120\n") and not report.agrees()
  expect report.as_tests("f").contains("expect f(119, ")
}

test "a slope that only passes a right threshold isn't a shift, however steep it is" {
  (per_length, per_width, limit, budget) =
    each((1, 1, 170, 2000), (1, 1, 170, 15_000), (1, 3, 270, 15_000), (3, 1, 410, 15_000))
  report = report_on(girth_plan(budget, each(0..50)), (length, width) => {
    length <= 120 and per_length * length + per_width * width <= limit
  })

  expect report.agrees()
}

// A limit on a weighted sum, which meets the limit on length at some width and takes over there.
data Girth { per_length: Int, per_width: Int, turn: Int, is_mirrored: Bool }

fn Girth.new(edit rng: Rng) -> Girth {
  Girth {
    per_length: 1 + rng.below(4),
    per_width: 1 + rng.below(4),
    turn: 45 + rng.below(25),
    is_mirrored: rng.chance(0.5),
  }
}

fn Girth.facing(self, width: Int) -> Int {
  if @is_mirrored { 101 - width } else { width }
}

fn Girth.allows(self, length: Int, width: Int) -> Bool {
  @per_length * (length - 120) + @per_width * (@facing(width) - @turn) <= 0
}

// Probes every point near the limit on length.
fn near_limit(seed: Int) -> Plan {
  var plan = girth_plan(3000, seed)
  plan.inputs[0] = Input.integer("length", 101, 130)
  plan
}

test "beside a weighted sum, a threshold that's off for 20 widths or more is shifted" (seed: Int) {
  var rng = random.new(seed)
  girth = Girth(edit rng)
  steps = [-3, -2, -1, 1, 2, 3][rng.below(6)]
  first = 1 + rng.below(girth.turn - 32)
  last = if rng.chance(0.5) { first + 19 } else { 100 }
  report = report_on(near_limit(seed), (length, width) => {
    longest = if first <= girth.facing(width) <= last { 120 + steps } else { 120 }
    length <= longest and girth.allows(length, width)
  })

  :shifted(shifts) = report.checks[0].verdict else panic("{report}")
  expect shifts.any(shift => shift.steps == steps)
}

type Shape = one_slope | two_slopes | curve | stairs

test "a right threshold is confirmed beside slopes, curves and stairs" (seed: Int) {
  var rng = random.new(seed)
  (girth, shape) = (Girth(edit rng), Shape.all[rng.below(4)])

  // It takes more than five stairs in range to make a slope.
  (rise, tread) = (1 + rng.below(3), 2 + rng.below(4))
  other = Girth { ..Girth(edit rng), turn: 75, is_mirrored: not girth.is_mirrored }
  report = report_on(near_limit(seed), (length, width) => {
    length <= 120 and match shape {
      :one_slope => girth.allows(length, width)
      :two_slopes => girth.allows(length, width) and other.allows(length, width)
      :curve => length * width <= 120 * girth.turn
      :stairs => length <= 120 - rise * ((girth.facing(width) - girth.turn) / tread)
    }
  })

  expect report.agrees()
}
