// Leftover offers that are too small for a sample to hit, and that a listed point reveals.

import edges { Input, Plan, Row }
import ./cases

fn grams_plan(seed: Int) -> Plan {
  Plan {
    inputs: [Input.integer("grams", 1, 1_000_000)],
    points: [[:integer("grams", 777_777)]],
    seed,
  }
}

fn offer_between(low: Int, high: Int, grams: Int) -> Text {
  if low <= grams <= high { "offer" } else { "normal" }
}

test "an offer at one value in a million is only found if it's listed" {
  unlisted = Plan { ..grams_plan(0), points: [] }
  expect cases.run(unlisted, values => offer_between(777_777, 777_777, values[0])).0.agrees()

  (report, calls) = cases.run(grams_plan(0), values => offer_between(777_777, 777_777, values[0]))
  expect calls[..3].map(call => call.values) == [[777_777], [777_776], [777_778]]
  expect not report.agrees()
  expect "{report}" == """
    undocumented: grams between 777776 and 777777
      (grams = 777776) gives normal, but (grams = 777777) gives offer
    undocumented: grams between 777777 and 777778
      (grams = 777777) gives offer, but (grams = 777778) gives normal
    2 pairs from 2,000 probes, a sample of the space
    """
}

test "an offer at a listed point contradicts its row, and no generated test expects it" {
  plan = Plan {
    inputs: [Input.integer("grams", 1, 30_000), Input.category("zone", ["home", "europe"])],
    rows: [
      Row.gives("letter").when_between("grams", 1, 500),
      Row.gives("parcel").when_between("grams", 501, 30_000),
    ],
    points: [[:integer("grams", 995), :category("zone", "europe")]],
  }

  report = edges.explore(plan, point => {
    grams = point.integer("grams")
    if 990 <= grams <= 1000 and point.category("zone") == "europe" { return "offer" }
    if grams <= 500 { "letter" } else { "parcel" }
  })

  expect report.rows[0].verdict is :confirmed
  :contradicted(probes) = report.rows[1].verdict else panic("the row wasn't contradicted")
  for grams in 994..=996 {
    expect probes.any(probe => "{probe}" == "(grams = {grams}, zone = europe) gives offer")
  }

  expect not report.as_tests("price").contains("offer")
}
