// Checks a shop's shipping prices against its help page, which says:
//
//   Letters go up to 500 g, small parcels up to 2 kg, and large ones up to 20 kg.
//   Prices depend on the zone. Shipping at home is free for orders of $50 or more.
//   We don't ship anything that's longer than 150 cm.
//
// The code below differs from that in two ways.

import edges { Input, Plan, Threshold }

fn price_in_cents(grams: Int, length_cm: Int, order_cents: Int, zone: Str) -> Int? {
  if grams > 20_000 or length_cm > 120 { return none }
  if zone == "home" and order_cents >= 5000 { return 0 }

  is_small = if zone == "world" { grams < 2000 } else { grams <= 2000 }
  base = if grams <= 500 { 200 } else if is_small { 500 } else { 900 }
  match zone {
    "home" => base
    "europe" => base * 2
    else => base * 3
  }
}

// Outputs that should count as the same answer get the same name.
fn shipping(grams: Int, length_cm: Int, order_cents: Int, zone: Str) -> Text {
  cents = price_in_cents(grams, length_cm, order_cents, zone) else return "refused"
  if cents == 0 { "free" } else { "${cents / 100}" }
}

fn main() {
  plan = Plan {
    inputs: [
      Input.integer("grams", 1, 30_000),
      Input.integer("length_cm", 1, 200),
      Input.integer("order_cents", 0, 1_000_000),
      Input.category("zone", ["home", "europe", "world"]),
    ],
    documented: [
      Threshold.at_most("grams", 500),
      Threshold.at_most("grams", 2000),
      Threshold.at_most("grams", 20_000),
      Threshold.depends_on("zone"),
      Threshold.at_least("order_cents", 5000).when("zone", ["home"]),
      Threshold.at_most("length_cm", 150),
    ],
  }

  report = edges.explore(plan, point => {
    shipping(
      point.integer("grams"),
      point.integer("length_cm"),
      point.integer("order_cents"),
      point.category("zone"),
    )
  })

  Console.print("{report}")
  Console.print("\nTo keep as tests:\n")
  Console.print(report.as_tests("shipping"))
}
