// Explores a tariff with as many categories as there are ZIP codes, which has to take seconds.

import edges { Input, Plan, Threshold }

fn main() -> u8 {
  plan = Plan {
    inputs: [
      Input.integer("grams", 0, 10_999),
      Input.category("zip", List.filled_by(40_000, index => index.zero_pad(5))),
    ],
    documented: List.filled_by(10, band => Threshold.at_least("grams", 1000 * band + 1000)),
    budget: 500_000,
  }

  start = Clock.monotonic()
  report = edges.explore(plan, point => "{point.integer("grams") / 1000}") catch e {
    Log.line("the plan was refused: {e}")
    return 1
  }

  taken = Clock.monotonic() - start
  Console.print("{report.probe_count} probes took {taken}")
  if report.agrees() and taken < 20s { 0 } else { 1 }
}
