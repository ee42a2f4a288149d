// Lists thousands of orders, the last of which gets a leftover offer, on the budget that README.md
// says to allow.

import edges { Input, InputValue, Plan }

const order_count = 10_000

fn order(grams: Int, take zone: Text) -> List<InputValue> {
  [:integer("grams", grams), :category("zone", zone)]
}

fn main() -> u8 {
  zones = List.filled_by(40, index => "z{index}")
  others = List.filled_by(order_count - 1, index => order(1 + 99_991 * index, zones[index % 40]))
  plan = Plan {
    inputs: [Input.integer("grams", 1, 1_000_000_000), Input.category("zone", zones)],
    points: others + [order(777_777_777, "z17")],
    budget: 30 * order_count * (10 + 2),
  }

  report = edges.explore(plan, point => {
    is_in_band = 777_777_770 <= point.integer("grams") <= 777_777_790
    if is_in_band and point.category("zone") == "z17" { "offer" } else { "normal" }
  }) catch e {
    Log.line("the plan was refused: {e}")
    return 1
  }

  Console.print("{report}")
  tests = report.as_tests("price")
  ends = [777_777_770, 777_777_790]
  if ends.all(end => tests.contains("expect price({end}, \"z17\") == \"offer\"")) { 0 } else { 1 }
}
