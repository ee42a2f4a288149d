// What's settled about a table before the search starts.

import edges { BadRow, ConflictingRows, Input, Plan, Row }

data WasCalled {}

fn letters_plan(take parcel: Row) -> Plan {
  Plan {
    inputs: [Input.integer("grams", 1, 2000)],
    rows: [Row.gives("letter").when_between("grams", 1, 500), parcel],
  }
}

fn parcel(low: Int, high: Int) -> Row { Row.gives("parcel").when_between("grams", low, high) }

// Returns the error's message, or none if the plan got as far as a call.
fn refusal(plan: Plan) -> Text? {
  _ = edges.explore(plan, _ => fail WasCalled {}) catch e {
    return if e is WasCalled(_) { none } else { "{e}" }
  }

  panic("there was no call")
}

test "two rows that give one point different outcomes are refused before any call" {
  plan = letters_plan(parcel(500, 2000))
  expect edges.explore(plan, _ => fail WasCalled {}) fails ConflictingRows { .. }
  expect refusal(plan)
    == `the rows "letter when grams is 1 to 500" and "parcel when grams is 500 to 2000" `
      + "give different outcomes for the same point"
}

test "rows may touch, leave a gap, or overlap with the same outcome" {
  second = each(parcel(501, 2000), parcel(900, 901), Row.gives("letter"))
  expect refusal(letters_plan(second)) is none
}

test "rows only conflict if they meet in every input, within its range" {
  inputs: List<Input> = [Input.integer("km", 1, 9), Input.category("zone", ["a", "b", "c"])]
  near = Row.gives("near").when_between("km", -5, 4).when("zone", ["a", "b"])
  far = Row.gives("far")
  expect refusal(Plan { inputs, rows: [near, far.when("zone", ["c"])] }) is none
  expect refusal(Plan { inputs, rows: [near, far.when_between("km", 5, 9)] }) is none
  expect refusal(Plan { inputs, rows: [near, far.when("zone", ["c", "b"])] }) is not none
  expect refusal(Plan { inputs, rows: [near, near, far] }) is not none
}

test "a row is refused for the conditions that a threshold would be" {
  plan = letters_plan(parcel(3000, 4000))
  expect edges.explore(plan, _ => fail WasCalled {}) fails BadRow { flaw: :never_applies, .. }
  expect refusal(letters_plan(Row.gives("parcel").when_between("weight", 501, 2000)))
    == `can't check the row "parcel when weight is 501 to 2000": no input is named weight`
  expect refusal(letters_plan(Row.gives("parcel").when("grams", ["many"])))
    == `can't check the row "parcel when grams is many": the input grams isn't a category`
}
