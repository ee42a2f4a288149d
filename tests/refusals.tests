// Which fault a plan is refused for when it has several, and how that's worded.

import edges { Input, Plan, Row, Threshold }

fn refusal(plan: Plan) -> Text? {
  _ = edges.explore(plan, _ => panic("there was a call")) catch e { return "{e}" }
  none
}

fn age() -> Input { Input.integer("age", 0, 120) }

test "faults are reported for the inputs, thresholds, rows, points and budget, in that order" {
  half = Row.gives("half").when_between("age", 0, 11)
  full = Row.gives("full").when_between("age", 11, 120)
  var plan = Plan {
    inputs: [age(), age()],
    documented: [Threshold.at_least("agge", 12)],
    rows: [half, full, Row.gives("free").when_between("age", 200, 300)],
    points: [[:integer("age", 121)]],
    budget: 0,
  }

  expect refusal(plan) == "two inputs are named age"

  plan.inputs = [age()]
  expect refusal(plan) == `can't check "agge >= 12": no input is named agge`

  plan.documented = [Threshold.at_least("age", 12)]
  expect refusal(plan)
    == `can't check the row "free when age is 200 to 300": `
      + "no point in the ranges meets its conditions"

  plan.rows = [half, full]
  expect refusal(plan)
    == `the rows "half when age is 0 to 11" and "full when age is 11 to 120" `
      + "give different outcomes for the same point"

  plan.rows = [half, Row.gives("full").when_between("age", 12, 120)]
  expect refusal(plan) == "can't try point 1: 121 is outside the range of age"

  plan.points = [[:integer("age", 120)]]
  expect refusal(plan)
    == "trying the points, thresholds and rows takes 6 probes, but the budget is 0"
}

test "an input with no values, or with a category twice, is refused by name" {
  expect refusal(Plan { inputs: [Input.integer("age", 1, 0)] }) == "the input age has no values"
  expect refusal(Plan { inputs: [Input.category("line", ["bus", "bus"])] })
    == "the input line lists bus twice"
}

fn refusal_of(take threshold: Threshold) -> Text? {
  refusal(Plan {
    inputs: [age(), Input.category("line", ["bus", "ferry", "tram"])],
    documented: [threshold],
  })
}

test "a threshold with a value is refused on a category, or with a condition on its own input" {
  expect refusal_of(Threshold.at_least("line", 1))
    == `can't check "line >= 1": the input line isn't an integer`
  expect refusal_of(Threshold.at_least("age", 12).when_between("age", 0, 50))
    == `can't check "age >= 12 when age is 0 to 50": `
      + "a threshold with a value can only have conditions on other inputs"
}
