// Which listed points are refused, and which probes the others are promised.

import edges { BadPoint, BudgetTooSmall, Input, InputValue, Plan, Threshold }
import ./cases
import ./helpers { WasCalled }
import ./model { Values }

fn rider(age: Int, bags: Int, take line: Text) -> List<InputValue> {
  [:integer("age", age), :integer("bags", bags), :category("line", line)]
}

fn fare_plan(take second: List<InputValue>) -> Plan {
  first = rider(30, 2, "ferry").reversed()
  Plan {
    inputs: [
      Input.integer("age", 0, 120),
      Input.integer("bags", 0, 9),
      Input.category("line", ["bus", "ferry"]),
    ],
    documented: [Threshold.at_least("age", 12)],
    points: [first, second, first],
  }
}

fn fare(values: Values) -> Text {
  if values[0] < 12 { "half" } else { "full" }
}

fn calls_of(plan: Plan) -> List<Values> { cases.run(plan, fare).1.map(call => call.values) }

// Returns the message for a plan whose second point has to be refused because of this input.
fn refusal(second: List<InputValue>, input: Str) -> Text {
  _ = edges.explore(fare_plan(second), _ => fail WasCalled {}) catch BadPoint(error) {
    expect error.place == 2 and error.input == input
    return "{error}"
  }

  panic("the plan was accepted")
}

test "a point that leaves an input out is refused before any call" {
  expect refusal([:integer("age", 31), :category("line", "ferry")], "bags")
    == "can't try point 2: it has no value for bags"
  expect refusal([], "age") == "can't try point 2: it has no value for age"
}

test "a point that gives an input twice is refused, even with the same value" {
  expect refusal(rider(31, 2, "ferry") + [:integer("age", each(31, 32))], "age")
    == "can't try point 2: it gives age twice"
}

test "a point that names an unknown input is refused, ahead of one that it leaves out" {
  expect refusal(rider(31, 2, "ferry") + [:integer("weight", 5)], "weight")
    == "can't try point 2: no input is named weight"
  expect refusal([:integer("age", 31), :integer("bag", 2), :category("line", "ferry")], "bag")
    == "can't try point 2: no input is named bag"
}

test "a point that gives the wrong kind of value is refused" {
  expect refusal([:integer("age", 31), :integer("bags", 2), :integer("line", 1)], "line")
    == "can't try point 2: the input line isn't an integer"
  expect refusal([:category("age", "31"), :integer("bags", 2), :category("line", "bus")], "age")
    == "can't try point 2: the input age isn't a category"
}

test "a point outside the declared ranges is refused" {
  bags = each(-1, 10)
  expect refusal(rider(31, bags, "ferry"), "bags")
    == "can't try point 2: {bags} is outside the range of bags"
  expect refusal(rider(31, 2, "tram"), "line")
    == "can't try point 2: tram isn't one of the categories of line"
}

test "the points come first, each followed by its neighbors, and none is tried twice" {
  (report, calls) = cases.run(fare_plan(rider(31, 2, "ferry")), fare)
  expect report.agrees()
  expect calls[..11].map(call => call.values) == [
    [30, 2, 1],
    [29, 2, 1],
    [31, 2, 1],
    [30, 1, 1],
    [30, 3, 1],
    [32, 2, 1],
    [31, 1, 1],
    [31, 3, 1],
    [11, 4, 0],
    [12, 4, 0],
    [13, 4, 0],
  ]
}

test "a point may share all of its probes with a threshold" {
  plan = Plan {
    inputs: [Input.integer("age", 0, 120)],
    documented: [Threshold.at_least("age", 12)],
    points: [[:integer("age", 12)]],
  }

  (report, calls) = cases.run(plan, fare)
  expect calls.size == 121 and calls[..3].map(call => call.values) == [[12], [11], [13]]
  expect "{report}" == "confirmed: age >= 12\n1 pair from 121 probes, the whole space"
}

test "a point at the end of a range has no neighbor beyond it" {
  (low, high) = each((0, 9), (Int.min_value(), Int.max_value()))
  plan = Plan {
    inputs: [Input.integer("n", low, high)],
    points: [[:integer("n", high)], [:integer("n", low)]],
    budget: 4,
  }

  expect calls_of(plan) == [[high], [high - 1], [low], [low + 1]]
}

test "a budget has to cover the points, their neighbors and the thresholds, with each probe once" {
  (second, needed) = each((rider(12, 4, "bus"), 10), (rider(31, 2, "ferry"), 11))
  plan = fare_plan(second)
  expect calls_of(Plan { ..plan, budget: needed }) == calls_of(plan)[..needed]

  budget = each(0, 3, needed - 1)
  _ = edges.explore(Plan { ..plan, budget }, _ => fail WasCalled {}) catch BudgetTooSmall(error) {
    expect "{error}"
      == "trying the points, thresholds and rows takes {needed} probes, but the budget is {budget}"
    return
  }

  panic("the plan was accepted")
}

test "a function of no inputs has one point to list" {
  (_, calls) = cases.run(Plan { inputs: [], points: [[], []], budget: 1 }, _ => "always")
  expect calls.size == 1
}
