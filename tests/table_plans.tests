// Which tables are refused, and which probes the others are promised.

import edges { BadRow, BudgetTooSmall, ConflictingRows, Input, Plan, Row, Threshold }
import ./cases
import ./helpers { WasCalled }
import ./model { Values }

fn letters_plan(take parcel: Row) -> Plan {
  Plan {
    inputs: [Input.integer("grams", 1, 2000)],
    rows: [Row.gives("letter").when_between("grams", 1, 500), parcel],
  }
}

fn parcel(low: Int, high: Int) -> Row { Row.gives("parcel").when_between("grams", low, high) }

// Returns the error's message, or none if the plan got as far as a call.
fn refusal(plan: Plan) -> Text? {
  _ = edges.explore(plan, _ => fail WasCalled {}) catch e {
    return if e is WasCalled(_) { none } else { "{e}" }
  }

  panic("there was no call")
}

test "two rows that give one point different outcomes are refused before any call" {
  plan = letters_plan(parcel(500, 2000))
  expect edges.explore(plan, _ => fail WasCalled {}) fails ConflictingRows { .. }
  expect refusal(plan)
    == `the rows "letter when grams is 1 to 500" and "parcel when grams is 500 to 2000" `
      + "give different outcomes for the same point"
}

test "rows may touch, leave a gap, or overlap with the same outcome" {
  second = each(parcel(501, 2000), parcel(900, 901), Row.gives("letter"))
  expect refusal(letters_plan(second)) is none
}

test "rows only conflict if they meet in every input, within its range" {
  inputs: List<Input> = [Input.integer("km", 1, 9), Input.category("zone", ["a", "b", "c"])]
  near = Row.gives("near").when_between("km", -5, 4).when("zone", ["a", "b"])
  far = Row.gives("far")
  expect refusal(Plan { inputs, rows: [near, far.when("zone", ["c"])] }) is none
  expect refusal(Plan { inputs, rows: [near, far.when_between("km", 5, 9)] }) is none
  expect refusal(Plan { inputs, rows: [near, far.when("zone", ["c", "b"])] }) is not none
  expect refusal(Plan { inputs, rows: [near, near, far] }) is not none
}

test "a row is refused for the conditions that a threshold would be" {
  plan = letters_plan(parcel(3000, 4000))
  expect edges.explore(plan, _ => fail WasCalled {}) fails BadRow { flaw: :never_applies, .. }
  expect refusal(letters_plan(Row.gives("parcel").when_between("weight", 501, 2000)))
    == `can't check the row "parcel when weight is 501 to 2000": no input is named weight`
  expect refusal(letters_plan(Row.gives("parcel").when("grams", ["many"])))
    == `can't check the row "parcel when grams is many": the input grams isn't a category`
}

// The calls of a plan, whose budget has to be the least that isn't refused.
fn promised(plan: Plan) -> List<Values> {
  expect edges.explore(
    Plan { ..plan, budget: plan.budget - 1 },
    _ => fail WasCalled {},
  ) fails BudgetTooSmall { .. }

  cases.run(plan, _ => "any").1.map(call => call.values)
}

fn fare_plan(take rows: List<Row>, budget: Size) -> Plan {
  inputs: List<Input> = [
    Input.integer("age", 0, 120),
    Input.category("line", ["bus", "ferry", "tram"]),
  ]

  Plan { inputs, rows, budget }
}

test "a row is promised each end, and the value just outside it" {
  half = Row.gives("half").when_between("age", 3, 11)
  expect promised(fare_plan([half], 4)) == [[2, 0], [3, 0], [11, 0], [12, 0]]
  expect edges.explore(fare_plan([half], 3), _ => fail WasCalled {}) fails BudgetTooSmall {
    budget: 3,
    needed: 4,
  }
}

test "a row without ends is promised one probe" {
  expect promised(fare_plan([Row.gives("full")], 1)) == [[60, 0]]
  expect promised(fare_plan([Row.gives("full").when("line", ["ferry", "tram"])], 1)) == [[60, 1]]
}

test "the order of the last condition on an input decides which category is tried first" {
  row = Row.gives("full").when("line", ["tram", "bus"])
  expect promised(fare_plan([row], 1)) == [[60, 2]]
  expect "{edges.explore(fare_plan([row], 1), _ => "full")}".lines()[0]
    == "not checked for line = bus: full when line is tram or bus"
  expect promised(fare_plan([row.when("line", ["ferry", "bus", "tram"])], 1)) == [[60, 0]]
}

test "a row's ends are within range, and meet all of its conditions" {
  row = Row.gives("half").when_between("age", -9, 30).when_between("age", -5, 11)
  expect promised(fare_plan([row.when("line", ["tram"])], 3)) == [[0, 2], [11, 2], [12, 2]]

  (least, greatest) = (Int.min_value(), Int.max_value())
  rows: List<Row> = [Row.gives("any").when_between("n", least, greatest)]
  expect promised(Plan { inputs: [Input.integer("n", least, greatest)], rows, budget: 2 })
    == [[least], [greatest]]
}

test "a point that rows and thresholds share counts once" {
  rows: List<Row> = [
    Row.gives("half").when_between("age", 0, 11),
    Row.gives("full").when_between("age", 12, 120),
  ]

  plan = Plan { ..fare_plan(rows, 5), documented: [Threshold.at_least("age", 12)] }
  expect promised(plan).map(values => values[0]) == [11, 12, 13, 0, 120]
}

test "while one input is at an end, another is in the middle of the row" {
  plan = Plan {
    inputs: [Input.integer("x", 0, 99), Input.integer("y", 0, 99)],
    rows: [Row.gives("in").when_between("x", 10, 20).when_between("y", 7, 7)],
    budget: 7,
  }

  expect promised(plan) == [[9, 7], [10, 7], [20, 7], [21, 7], [15, 6], [15, 7], [15, 8]]
}
