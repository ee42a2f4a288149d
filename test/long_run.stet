// Explores with a budget far beyond those in the tests, and with ranges as wide as they can be.

import edges { Input, Plan, Threshold }

const budget = 1_000_000

fn main() -> u8 {
  (least, greatest) = (Int.min_value(), Int.max_value())
  plan = Plan {
    inputs: [
      Input.integer("x", least, greatest),
      Input.integer("y", least, greatest),
      Input.category("kind", ["plain", "special"]),
    ],
    documented: [
      Threshold.at_least("x", greatest).when_between("y", least, -1),
      Threshold.at_most("x", least).when("kind", ["special"]),
      Threshold.at_least("y", 0).when_between("x", greatest, greatest),
      Threshold.depends_on("kind").when_between("x", least, least),
    ],
    budget,
  }

  var calls = 0
  report = edges.explore(plan, point => {
    calls += 1
    x = point.integer("x")
    if x == greatest and point.integer("y") < 0 { return "high" }
    if x == least and point.category("kind") == "special" { "low" } else { "middle" }
  }) catch e {
    Log.line("the plan was refused: {e}")
    return 1
  }

  Console.print("{report}")
  if calls == budget and report.agrees() { 0 } else { 1 }
}
