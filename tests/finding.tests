// How much the search finds, in spaces that are far larger than its budget.

import edges { Input, Plan, Point, Report, Threshold }

// The values just below the changes that were found in one input.
fn cuts_in(report: Report, input: Str) -> List<Int> {
  along = report.pairs.filter(pair => pair.input() == input)
  Set.of(along.map(pair => pair.lower.point.integer(input))).keys().sorted()
}

// Halving the 19 gaps takes about 310 probes, and sampling may take as many again.
test "each of twenty bands is found" {
  plan = Plan { inputs: [Input.integer("n", 0, 999_999)], budget: 620, seed: each(0..10) }
  report = edges.explore(plan, point => "{point.integer("n") / 50_000}")
  expect cuts_in(report, "n") == List.filled_by(19, band => band * 50_000 + 49_999)
}

test "changes are found at the ends and in the middle of all the Ints" {
  inputs: List<Input> = [Input.integer("n", Int.min_value(), Int.max_value())]
  report = edges.explore(Plan { inputs, seed: each(0..10) }, point => {
    n = point.integer("n")
    "{n == Int.min_value() or n == Int.max_value() or 0 <= n <= 255}"
  })

  expect cuts_in(report, "n") == [Int.min_value(), -1, 255, Int.max_value() - 1]
}

fn square() -> List<Input> { [Input.integer("x", 0, 9999), Input.integer("y", 0, 9999)] }

test "an island is found, though another region has the same outcome" {
  report = edges.explore(Plan { inputs: square(), seed: each(0..10) }, point => {
    (x, y) = (point.integer("x"), point.integer("y"))
    "{x < 3000 or (6000 <= x < 8000 and 4000 <= y < 6000)}"
  })

  expect cuts_in(report, "x") == [2999, 5999, 7999]
  expect cuts_in(report, "y") == [3999, 5999]
}

test "a region that changes at every step doesn't use up the budget" {
  report = edges.explore(Plan { inputs: square(), seed: each(0..10) }, point => {
    (x, y) = (point.integer("x"), point.integer("y"))
    if x < 5000 { "{x}" } else { "{y < 7777}" }
  })

  expect cuts_in(report, "y") == [7776]
}

test "the two inputs that matter are found among twenty" {
  inputs = List.filled_by(20, index => Input.integer("n{index}", 0, 9999))
  report = edges.explore(Plan { inputs, seed: each(0..10) }, point => {
    "{point.integer("n3") > 7000 and point.integer("n17") < 1234}"
  })

  expect Set.of(report.pairs.map(pair => pair.input())) == Set.of(["n3", "n17"])
  expect cuts_in(report, "n3") == [7000] and cuts_in(report, "n17") == [1233]
}

test "a boundary is followed into every category, wherever it lies there" {
  countries = List.filled_by(40, index => "c{index}")
  inputs: List<Input> = [Input.integer("age", 0, 1_000_000), Input.category("country", countries)]
  report = edges.explore(Plan { inputs, budget: 800, seed: each(0..10) }, point => {
    limit = match point.category("country") {
      "c7" => 19
      "c31" => 500
      else => 18
    }

    "{point.integer("age") >= limit}"
  })

  expect cuts_in(report, "age") == [17, 18, 499]
  ages = report.pairs.filter(pair => pair.input() == "age")
  expect Set.of(ages.map(pair => pair.lower.point.category("country"))) == Set.of(countries)
}

test "a sloping boundary is followed to both of its ends" {
  report = edges.explore(Plan { inputs: square(), seed: each(0..10) }, point => {
    "{point.integer("x") + point.integer("y") <= 5000}"
  })

  cuts = cuts_in(report, each("x", "y"))
  expect cuts.first() == 0 and cuts.last() == 5000 and cuts.size > 20
}

test "following finds a notch that's too thin to sample" {
  report = edges.explore(Plan { inputs: square(), seed: each(0..10) }, point => {
    limit = if 2000 <= point.integer("y") < 4000 { 5001 } else { 5000 }
    "{point.integer("x") <= limit}"
  })

  expect cuts_in(report, "x") == [5000, 5001] and cuts_in(report, "y") == [1999, 3999]
}

test "a documented band that sampling would miss is found where another rule doesn't hide it" {
  documented: List<Threshold> = [Threshold.at_least("x", 6000), Threshold.at_most("x", 6005)]
  report = edges.explore(Plan { inputs: square(), documented, seed: each(0..10) }, point => {
    "{6000 <= point.integer("x") <= 6007 and point.integer("y") > 9000}"
  })

  expect cuts_in(report, "x") == [5999, 6007] and cuts_in(report, "y") == [9000]
}
