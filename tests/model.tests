// A slow, plain reading of SPEC.md and NOTES.md. It sees only the plan and the calls that the
// function got, and uses none of the package's own reasoning.

import edges { Condition, Input, InputValue, Pair, Plan, Point, Probe, Row, Threshold }

// A value for each input, where a category's is its place in the list.
pub type Values = List<Int>

pub data Call { values: Values, outcome: Text }

// Two calls that are a step apart on an axis, and have different outcomes.
pub data Change { axis: Int, lower: Call, upper: Call }

pub fn axis_of(plan: Plan, name: Str) -> Int {
  plan.inputs.find_where(input => input.name == name) else panic("an undeclared input")
}

pub fn ends_of(input: Input) -> (Int, Int) {
  match input.domain {
    :integers(low, high) => (low, high)
    :categories(names) => (0, names.size - 1)
  }
}

pub fn values_at(plan: Plan, point: Point) -> Values {
  plan.inputs.map(input => {
    :categories(names) = input.domain else return point.integer(input.name)
    names.find(point.category(input.name)) else panic("an undeclared category")
  })
}

pub fn replaced(take values: Values, axis: Int, value: Int) -> Values {
  values[axis] = value
  values
}

pub fn meets(plan: Plan, condition: Condition, values: Values) -> Bool {
  match condition {
    :between(name, low, high) => low <= values[axis_of(plan, name)] <= high
    :among(name, categories) => {
      axis = axis_of(plan, name)
      plan.inputs[axis].domain is :categories(names) and categories.has(names[values[axis]])
    }
  }
}

pub fn call_of(plan: Plan, probe: Probe) -> Call {
  Call { values: values_at(plan, probe.point), outcome: probe.outcome }
}

pub fn change_of(plan: Plan, pair: Pair) -> Change {
  Change {
    axis: axis_of(plan, pair.input()),
    lower: call_of(plan, pair.lower),
    upper: call_of(plan, pair.upper),
  }
}

pub fn Change.cut(self) -> Int { @lower.values[@axis] }

// Every change among some calls, by input and then by value.
pub fn changes_in(calls: [Call]) -> List<Change> {
  by_values = Map.of(calls, call => (call.values, call))
  var changes = List<Change>()
  for lower in calls {
    for axis, value in lower.values {
      upper = by_values.get(replaced(lower.values, axis, value + 1)) else continue
      if upper.outcome != lower.outcome { changes.push(Change { axis, lower, upper }) }
    }
  }

  changes.sorted_by(change => (change.axis, change.cut(), change.lower.values[..]))
}

// The value just below the change that a threshold states, if it states one.
pub fn stated_cut(threshold: Threshold) -> Int? {
  match threshold.rule {
    :at_least(value) => value - 1
    :at_most(value) => value
    :any_change => none
  }
}

// Whether the step up from some values is in a threshold's input, and within its conditions.
pub fn applies(plan: Plan, threshold: Threshold, lower: Values, axis: Int) -> Bool {
  upper = replaced(lower, axis, lower[axis] + 1)
  plan.inputs[axis].name == threshold.input
    and threshold.conditions.all(it => meets(plan, it, lower) and meets(plan, it, upper))
}

// Whether a threshold says that the answer may change on the step up from some values.
pub fn mentions(plan: Plan, threshold: Threshold, lower: Values, axis: Int) -> Bool {
  (stated_cut(threshold) else lower[axis]) == lower[axis] and applies(plan, threshold, lower, axis)
}

pub fn is_inside(plan: Plan, row: Row, values: Values) -> Bool {
  row.conditions.all(condition => meets(plan, condition, values))
}

// The outcome that the table states, or none in a gap.
pub fn stated(plan: Plan, values: Values) -> Text? {
  plan.rows.first_where(row => is_inside(plan, row, values))?.outcome
}

pub fn is_in_table(plan: Plan, change: Change) -> Bool {
  stated(plan, change.lower.values) is some(below)
    and stated(plan, change.upper.values) is some(above)
    and below != above
}

// The values of one input that a row allows, in order.
pub fn allowed(plan: Plan, row: Row, axis: Int) -> List<Int> {
  (low, high) = ends_of(plan.inputs[axis])
  List.filled_by(high - low + 1, step => low + step).filter(value => {
    row.conditions.all(condition => match condition {
      :between(name, _, _) | :among(name, _) =>
        axis_of(plan, name) != axis or meets(plan, condition, List.filled(plan.inputs.size, value))
    })
  })
}

// The calls that a plan's points come to, in order.
pub fn listed_calls(plan: Plan) -> List<Values> {
  var calls = List<Values>()
  for point in plan.points {
    values = plan.inputs.map(input => listed_value(input, point))
    calls.push_unique(values)
    for axis, input in plan.inputs {
      for value in [values[axis] - 1, values[axis] + 1] {
        if input.domain is :integers(low, high) and low <= value <= high {
          calls.push_unique(replaced(values, axis, value))
        }
      }
    }
  }

  calls
}

fn listed_value(input: Input, point: [InputValue]) -> Int {
  (low, high) = ends_of(input)
  for value in low..=high {
    written: InputValue = match input.domain {
      :integers(_, _) => :integer(input.name, value)
      :categories(names) => :category(input.name, names[value])
    }

    if point.has(written) { return value }
  }

  panic("an input was left out")
}
