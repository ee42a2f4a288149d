// Makes plans of every kind from a seed, each with a function that follows it roughly. They have up
// to 30 inputs and 12 categories, and every kind of threshold and condition. The ranges are narrow,
// so that probes often land on the ends of a condition.

import edges { Condition, Input, InputValue, Plan, Point, Report, Row, Threshold }
import random { Rng }
import ./helpers { numbered }
import ./model { Call, Values, ends_of, meets, values_at }

// The function's outcome depends on which of the actual thresholds a point is above, and perhaps on
// whether the sum of its values is over a limit, which makes a sloping boundary. But the
// first of the actual rows that a point meets overrides those.
pub data Case { plan: Plan, actual: List<Threshold>, sum_limit: Int?, actual_rows: List<Row> = [] }

pub fn Case.new(seed: Int) -> Case {
  var rng = random.new(seed)
  input_count = 1 + rng.below(if rng.chance(0.15) { 30 } else { 3 })
  inputs = List.filled_by(input_count, axis => draw_input(edit rng, "in{axis}"))
  documented = List.filled_by(rng.below(5), _ => draw_threshold(edit rng, inputs))

  var actual = List<Threshold>()
  for threshold in documented {
    if rng.chance(0.9) { actual.push(misread(edit rng, inputs, threshold)) }
  }

  if rng.chance(0.2) { actual.push(draw_threshold(edit rng, inputs)) }

  budget = 3 * documented.size + rng.below(if rng.chance(0.3) { 12 } else { 300 })
  plan = Plan { inputs, documented, budget, max_shift: rng.below(5), seed }
  middle = inputs.sum(input => ends_of(input).0 + ends_of(input).1) / 2
  Case { plan, actual, sum_limit: if rng.chance(0.25) { middle + rng.below(5) } else { none } }
}

// The same case with a table, which may have gaps and overlaps, and often with no thresholds.
pub fn Case.with_table(seed: Int) -> Case {
  var rng = random.new(seed +% 1)
  var case = Case(seed)
  if rng.chance(0.4) {
    case = Case { plan: Plan { ..case.plan, documented: [] }, actual: [], sum_limit: none }
  }

  var parts: List<List<Condition>> = [[]]
  for _ in 0..rng.below(6) {
    parts.append(split(edit rng, case.plan, parts.remove(rng.below(parts.size))))
  }

  for index, conditions in parts {
    row = row_of(["a", "b", "c"][rng.below(3)], conditions)
    if index == 0 or rng.chance(0.8) { case.plan.rows.push(row) }
    if rng.chance(0.2) {
      case.plan.rows.push(row_of(row.outcome, split(edit rng, case.plan, conditions)[0]))
    }

    if rng.chance(0.15) {
      case.actual_rows.push(row_of("d", split(edit rng, case.plan, conditions)[0]))
    }

    if rng.chance(0.9) { case.actual_rows.push(row) }
  }

  case.plan.budget += most_promised(case.plan)
  case
}

// One of those cases with some listed points, whose values are in any order.
pub fn Case.with_points(seed: Int) -> Case {
  var rng = random.new(seed +% 2)
  var case = if rng.chance(0.5) { Case(seed) } else { Case.with_table(seed) }
  inputs = case.plan.inputs
  for _ in 0..=rng.below(5) {
    var point = inputs.map(input => draw_value(edit rng, input))
    rng.shuffle(edit point)
    case.plan.points.push(point)
  }

  case.plan.budget += model.listed_calls(case.plan).size
  case
}

fn draw_value(edit rng: Rng, input: Input) -> InputValue {
  match input.domain {
    :integers(low, high) => :integer(input.name, low + rng.below(high - low + 1))
    :categories(names) => :category(input.name, names[rng.below(names.size)])
  }
}

// A budget that's enough for the promised probes of the points and the rows.
pub fn most_promised(plan: Plan) -> Int {
  model.listed_calls(plan).size + plan.rows.sum(row => max(1, 4 * row.conditions.size))
}

pub fn row_of(outcome: Str, conditions: [Condition]) -> Row {
  var row = Row.gives(outcome)
  for condition in conditions {
    row = match condition {
      :among(name, categories) => row.when(name, categories)
      :between(name, low, high) => row.when_between(name, low, high)
    }
  }

  row
}

// Divides the points that meet some conditions in two, unless the input that's drawn has one value.
fn split(edit rng: Rng, plan: Plan, conditions: [Condition]) -> List<List<Condition>> {
  axis = rng.below(plan.inputs.size)
  input = plan.inputs[axis]
  var values = model.allowed(plan, row_of("", conditions), axis)
  if values.size == 1 { return [copy conditions] }

  count = 1 + rng.below(values.size - 1)
  halves: List<Condition> = if input.domain is :categories(names) {
    rng.shuffle(edit values)
    [values[..count], values[count..]].map(half => {
      Condition.among(input.name, half.sorted().map(value => names[value]))
    })
  } else {
    [
      :between(input.name, values[0] - rng.below(3), values[count - 1]),
      :between(input.name, values[count], values[values.size - 1] + rng.below(3)),
    ]
  }

  halves.map(half => conditions + [half])
}

pub fn Case.outcome(self, values: Values) -> Text {
  for row in @actual_rows {
    if model.is_inside(@plan, row, values) { return row.outcome }
  }

  if @sum_limit is some(limit) and values.sum() > limit { return "over" }

  marks = @actual.map(threshold => {
    if not threshold.conditions.all(condition => meets(@plan, condition, values)) { return 0 }

    value = values[model.axis_of(@plan, threshold.input)]
    match threshold.rule {
      :at_least(stated) => if value >= stated { 1 } else { 0 }
      :at_most(stated) => if value > stated { 1 } else { 0 }
      :any_change => value.floor_mod(3)
    }
  })

  "{marks}"
}

// Returns the report, and every call that the function got.
pub fn run(plan: Plan, outcome_at: fn(Values) -> Text) -> (Report, List<Call>) {
  var calls = List<Call>()
  report = edges.explore(plan, point => {
    values = values_at(plan, point)
    outcome = outcome_at(values)
    calls.push(Call { values, outcome })
    outcome
  })

  (report, calls)
}

pub fn Case.run(self) -> (Report, List<Call>) { run(@plan, values => @outcome(values)) }

fn draw_input(edit rng: Rng, name: Str) -> Input {
  if rng.chance(0.4) { return numbered(name, "c", 1 + rng.below(12)) }

  low = rng.below(20) - 10
  Input.integer(name, low, low + rng.below(14))
}

// Its value may be just outside the range. Some point meets all of its conditions.
fn draw_threshold(edit rng: Rng, inputs: [Input]) -> Threshold {
  input = inputs[rng.below(inputs.size)]
  (low, high) = ends_of(input)
  value = low - 2 + rng.below(high - low + 5)
  var threshold = if input.is_category() or rng.chance(0.2) {
    Threshold.depends_on(input.name)
  } else if rng.chance(0.5) {
    Threshold.at_least(input.name, value)
  } else {
    Threshold.at_most(input.name, value)
  }

  anchor =
    inputs.map(other => ends_of(other).0 + rng.below(ends_of(other).1 - ends_of(other).0 + 1))
  for _ in 0..rng.below(3) {
    axis = rng.below(inputs.size)
    if inputs[axis].name != input.name or threshold.value() is none {
      threshold = limited(edit rng, threshold, inputs[axis], anchor[axis])
    }
  }

  threshold
}

// Adds a condition on an input, which the anchor meets.
fn limited(edit rng: Rng, threshold: Threshold, input: Input, anchor: Int) -> Threshold {
  :categories(names) = input.domain
    else return threshold.when_between(input.name, anchor - rng.below(6), anchor + rng.below(6))

  var chosen = names.filter(name => name == names[anchor] or rng.chance(0.6))
  rng.shuffle(edit chosen)
  threshold.when(input.name, chosen)
}

// The threshold as a programmer might write it: often right, and otherwise a little off in its
// value or its conditions.
fn misread(edit rng: Rng, inputs: [Input], threshold: Threshold) -> Threshold {
  steps = if rng.chance(0.7) { 0 } else { rng.below(9) - 4 }
  var written = match threshold.rule {
    :at_least(value) => Threshold.at_least(threshold.input, value + steps)
    :at_most(value) => Threshold.at_most(threshold.input, value + steps)
    :any_change => Threshold.depends_on(threshold.input)
  }

  for condition in threshold.conditions {
    if rng.chance(0.2) { continue }

    written = match condition {
      :among(name, categories) => written.when(name, categories)
      :between(name, low, high) =>
        written.when_between(name, low - rng.below(2), high + rng.below(2))
    }
  }

  if rng.chance(0.7) { return written }
  input = inputs[rng.below(inputs.size)]
  limited(edit rng, written, input, ends_of(input).0)
}
