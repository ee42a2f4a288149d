// With the same budget, a plan with as many categories as there are ZIP codes has to take about as
// long as one with a few hundred, however the categories are used.

import edges { Input, Plan, Threshold }

type Use = ignored | beside_another_input | in_conditions | lacking_in_half

fn time_taken(use: Use, category_count: Size) -> Duration {
  zips = List.filled_by(category_count, index => index.zero_pad(5))
  var inputs: List<Input> = [Input.integer("grams", 0, 10_999), Input.category("zip", zips)]
  if use is :beside_another_input { inputs.push(Input.integer("cm", 1, 200)) }

  var documented = List.filled_by(10, band => Threshold.at_least("grams", 1000 * band + 1000))
  if use is :in_conditions { documented = documented.map(band => band.when("zip", zips)) }
  if use is :lacking_in_half { documented.push(Threshold.depends_on("zip")) }

  start = Clock.monotonic()
  report = edges.explore(Plan { inputs, documented, budget: 200_000 }, point => {
    is_flat = use is :lacking_in_half and point.category("zip").bytes[4] % 2 == 1
    if is_flat { "flat rate" } else { "{point.integer("grams") / 1000}" }
  }) catch e {
    panic("the plan was refused: {e}")
  }

  is_flagged = not report.undocumented.is_empty()
    or report.unlocated is not none
    or report.checks.any(check => check.verdict is not :confirmed | :unchecked_for(_))
  if is_flagged != (use is :lacking_in_half) { panic("the wrong verdict") }

  // It takes two probes to check a band in a category, so the budget can't cover 40,000 of them.
  if report.agrees() != (not is_flagged and category_count == 400) { panic("the wrong coverage") }

  Clock.monotonic() - start
}

fn main() -> u8 {
  var is_slow = false
  for use in Use.all {
    (few, many) = (time_taken(use, 400), time_taken(use, 40_000))
    Console.print("{use.name}: {few} with 400 categories, and {many} with 40,000")

    // The margin is for a busy machine.
    if many > few * 5 + 3s { is_slow = true }
  }

  if is_slow { 1 } else { 0 }
}
