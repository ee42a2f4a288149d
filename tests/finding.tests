// How much the search finds, in spaces that are far larger than its budget.

import edges { Input, Plan, Point, Report, Threshold }
import ./helpers { cuts_in, names }

// Halving the 19 gaps takes about 310 probes, and sampling may take as many again.
test "each of twenty bands is found" {
  plan = Plan { inputs: [Input.integer("n", 0, 999_999)], budget: 620, seed: each(0..10) }
  report = edges.explore(plan, point => "{point.integer("n") / 50_000}")
  expect Set.of(cuts_in(report.pairs, "n"))
    == Set.of(List.filled_by(19, band => band * 50_000 + 49_999))
}

test "changes are found at the ends and in the middle of all the Ints" {
  inputs: List<Input> = [Input.integer("n", Int.min_value(), Int.max_value())]
  report = edges.explore(Plan { inputs, seed: each(0..10) }, point => {
    n = point.integer("n")
    "{n == Int.min_value() or n == Int.max_value() or 0 <= n <= 255}"
  })

  expect Set.of(cuts_in(report.pairs, "n"))
    == Set.of([Int.min_value(), -1, 255, Int.max_value() - 1])
}

fn square() -> List<Input> { [Input.integer("x", 0, 9999), Input.integer("y", 0, 9999)] }

test "an island is found, though another region has the same outcome" {
  report = edges.explore(Plan { inputs: square(), seed: each(0..10) }, point => {
    (x, y) = (point.integer("x"), point.integer("y"))
    "{x < 3000 or (6000 <= x < 8000 and 4000 <= y < 6000)}"
  })

  expect Set.of(cuts_in(report.pairs, "x")) == Set.of([2999, 5999, 7999])
  expect Set.of(cuts_in(report.pairs, "y")) == Set.of([3999, 5999])
}

test "a region that changes at every step doesn't use up the budget" {
  report = edges.explore(Plan { inputs: square(), seed: each(0..10) }, point => {
    (x, y) = (point.integer("x"), point.integer("y"))
    if x < 5000 { "{x}" } else { "{y < 7777}" }
  })

  expect Set.of(cuts_in(report.pairs, "y")) == Set.of([7776])
}

test "the two inputs that matter are found among twenty" {
  inputs = List.filled_by(20, index => Input.integer("n{index}", 0, 9999))
  report = edges.explore(Plan { inputs, seed: each(0..10) }, point => {
    "{point.integer("n3") > 7000 and point.integer("n17") < 1234}"
  })

  expect Set.of(report.pairs.map(pair => pair.input())) == Set.of(["n3", "n17"])
  expect Set.of(cuts_in(report.pairs, "n3")) == Set.of([7000])
    and Set.of(cuts_in(report.pairs, "n17")) == Set.of([1233])
}

test "a boundary is followed into every category, wherever it lies there" {
  countries = names("c", 40)
  inputs: List<Input> = [Input.integer("age", 0, 1_000_000), Input.category("country", countries)]
  report = edges.explore(Plan { inputs, budget: 800, seed: each(0..10) }, point => {
    limit = match point.category("country") {
      "c7" => 19
      "c31" => 500
      else => 18
    }

    "{point.integer("age") >= limit}"
  })

  expect Set.of(cuts_in(report.pairs, "age")) == Set.of([17, 18, 499])
  ages = report.pairs.filter(pair => pair.input() == "age")
  expect Set.of(ages.map(pair => pair.lower.point.category("country"))) == Set.of(countries)
}

test "a sloping boundary is followed to both of its ends" {
  report = edges.explore(Plan { inputs: square(), seed: each(0..10) }, point => {
    "{point.integer("x") + point.integer("y") <= 5000}"
  })

  cuts = Set.of(cuts_in(report.pairs, each("x", "y"))).keys().sorted()
  expect cuts.first() == 0 and cuts.last() == 5000 and cuts.size > 20
}

test "following finds a notch that's too thin to sample" {
  report = edges.explore(Plan { inputs: square(), seed: each(0..10) }, point => {
    limit = if 2000 <= point.integer("y") < 4000 { 5001 } else { 5000 }
    "{point.integer("x") <= limit}"
  })

  expect Set.of(cuts_in(report.pairs, "x")) == Set.of([5000, 5001])
    and Set.of(cuts_in(report.pairs, "y")) == Set.of([1999, 3999])
}

test "a documented band that sampling would miss is found where another rule doesn't hide it" {
  documented: List<Threshold> = [Threshold.at_least("x", 6000), Threshold.at_most("x", 6005)]
  report = edges.explore(Plan { inputs: square(), documented, seed: each(0..10) }, point => {
    "{6000 <= point.integer("x") <= 6007 and point.integer("y") > 9000}"
  })

  expect Set.of(cuts_in(report.pairs, "x")) == Set.of([5999, 6007])
    and Set.of(cuts_in(report.pairs, "y")) == Set.of([9000])
}
