// Leftover offers that are too small for a sample to hit, and that a listed point reveals.

import edges { Input, InputValue, Pair, Plan, Point, Report, Row, Threshold }
import random
import ./advice { advised }
import ./cases
import ./helpers { cuts_in, flags_the_offer, forty_zones, numbered, parcel_inputs }

fn grams_plan(seed: Int) -> Plan {
  Plan {
    inputs: [Input.integer("grams", 1, 1_000_000)],
    points: [[:integer("grams", 777_777)]],
    seed,
  }
}

fn offer_between(low: Int, high: Int, grams: Int) -> Text {
  if low <= grams <= high { "offer" } else { "normal" }
}

test "an offer at one value in a million is only found if it's listed" {
  unlisted = Plan { ..grams_plan(0), points: [] }
  expect cases.run(unlisted, values => offer_between(777_777, 777_777, values[0])).0.agrees()

  (report, calls) = cases.run(grams_plan(0), values => offer_between(777_777, 777_777, values[0]))
  expect calls[..3].map(call => call.values) == [[777_777], [777_776], [777_778]]
  expect not report.agrees()
  expect "{report}" == """
    undocumented: grams between 777776 and 777777
      (grams = 777776) gives normal, but (grams = 777777) gives offer
    undocumented: grams between 777777 and 777778
      (grams = 777777) gives offer, but (grams = 777778) gives normal
    2 pairs from 2,000 probes, a sample of the space
    """
}

test "an offer at a listed point contradicts its row, and no generated test expects it" {
  plan = Plan {
    inputs: [Input.integer("grams", 1, 30_000), Input.category("zone", ["home", "europe"])],
    rows: [
      Row.gives("letter").when_between("grams", 1, 500),
      Row.gives("parcel").when_between("grams", 501, 30_000),
    ],
    points: [[:integer("grams", 995), :category("zone", "europe")]],
  }

  report = edges.explore(plan, point => {
    grams = point.integer("grams")
    if 990 <= grams <= 1000 and point.category("zone") == "europe" { return "offer" }
    if grams <= 500 { "letter" } else { "parcel" }
  })

  expect report.rows[0].verdict is :confirmed
  :contradicted(probes) = report.rows[1].verdict else panic("the row wasn't contradicted")
  for grams in 994..=996 {
    expect probes.any(probe => "{probe}" == "(grams = {grams}, zone = europe) gives offer")
  }

  expect not report.as_tests("price").contains("offer")
}

test "both ends are found of an offer that holds the point and its neighbors" {
  (report, _) =
    cases.run(grams_plan(each(0..50)), values => offer_between(777_770, 777_790, values[0]))
  expect cuts_in(report.pairs, "grams") == [777_769, 777_790]
  expect report.undocumented.flat_map(boundary => boundary.pairs) == report.pairs
}

test "an offer's far end is found if the point is at its near end, or just outside it" {
  (low, high) = each((777_777, 777_790), (777_778, 777_790), (777_770, 777_777), (777_770, 777_776))
  (report, _) = cases.run(grams_plan(each(0..10)), values => offer_between(low, high, values[0]))
  expect cuts_in(report.pairs, "grams") == [low - 1, high]
}

test "both ends of an offer are found if the ends of the range have that offer too" {
  (report, _) = cases.run(grams_plan(each(0..10)), values => {
    if 1 < values[0] <= 900_000 { offer_between(777_770, 777_790, values[0]) } else { "offer" }
  })

  expect cuts_in(report.pairs, "grams") == [1, 777_769, 777_790, 900_000]
}

test "each of several offers is narrowed down, in the widest range" {
  centers = [-5_000_000_000, 777_777, 123_456_789_000]
  plan = Plan {
    inputs: [Input.integer("grams", Int.min_value(), Int.max_value())],
    points: centers.map(center => [InputValue.integer("grams", center)]),
    seed: each(0..10),
  }

  (report, _) =
    cases.run(plan, values => "{centers.any(center => center - 9 <= values[0] <= center + 9)}")
  expect cuts_in(report.pairs, "grams") == centers.flat_map(center => [center - 10, center + 9])
}

test "a point that has only categories, and so no neighbors, gets a pair on every side" {
  inputs = ["from", "to", "via"]
  plan = Plan {
    inputs: inputs.map(name => numbered(name, "z", 100)),
    points: [inputs.map(name => InputValue.category(name, "z17"))],
    seed: each(0..10),
  }

  (report, _) = cases.run(plan, values => if values == [17, 17, 17] { "offer" } else { "normal" })
  expect report.pairs.size == 6
}

fn order(grams: Int, length: Int, zone: Int, class: Int) -> List<InputValue> {
  [
    :integer("grams", grams),
    :integer("length", length),
    :category("zone", "z{zone}"),
    :category("class", "c{class}"),
  ]
}

// Lists some orders at random, and then one that gets the leftover offer.
fn orders_plan(other_orders: Size, seed: Int) -> Plan {
  var rng = random.new(seed)
  others = List.filled_by(other_orders, _ => {
    order(1 + rng.below(30_000), 1 + rng.below(200), rng.below(40), rng.below(6))
  })

  Plan {
    inputs: parcel_inputs() + [numbered("class", "c", 6)],
    documented: [
      Threshold.at_most("grams", 500),
      Threshold.at_most("grams", 2000),
      Threshold.at_most("length", 120),
      Threshold.depends_on("zone"),
      Threshold.depends_on("class"),
    ],
    points: others + [order(995, 55, 17, 3)],
    seed,
  }
}

// The offer for 990 to 1000 g was left on in one class of z17, and may still be meant for z0.
fn postage(point: Point, is_offered_in_z0: Bool) -> Text {
  (grams, zone, class) = (point.integer("grams"), point.category("zone"), point.category("class"))
  if point.integer("length") > 120 { return "refused" }

  has_offer = (zone == "z17" and class == "c3") or (zone == "z0" and is_offered_in_z0)
  if has_offer and 990 <= grams <= 1000 { return "offer" }
  "{zone} {class} {grams <= 500} {grams <= 2000}"
}

test "the default budget narrows down an offer in one zone of 40, even behind 200 other orders" {
  plan = orders_plan(each(0, 50, 200), each(0..50))
  expect flags_the_offer(edges.explore(plan, point => postage(point, false)))
}

test "the advised budget, or less, finds an offer whose ends are documented for another zone" {
  var plan = orders_plan(each(0, 10, 100), each(0..10))
  plan.documented.push(Threshold.at_least("grams", 990).when("zone", ["z0"]))
  plan.documented.push(Threshold.at_most("grams", 1000).when("zone", ["z0"]))
  plan.budget = 4 * plan.documented.size * (40 + 6) + 200 * plan.points.size
  expect flags_the_offer(edges.explore(each(plan, advised(plan)), point => postage(point, true)))
}

// Whether the function's offers, which are 11 g wide and end at these values, have all their edges
// flagged and kept as tests. The points are in the middle of each, and in the same order.
fn keeps_every_edge(ends: [Int], seed: Int) -> Bool {
  points: List<List<InputValue>> = ends.map(end => [InputValue.integer("grams", end - 5)])
  (report, _) = cases.run(Plan { ..grams_plan(seed), points }, values => {
    if ends.any(end => end - 10 <= values[0] <= end) { "offer" } else { "normal" }
  })

  (cuts, tests) = (ends.sorted().flat_map(end => [end - 11, end]), report.as_tests("f"))
  cuts_in(report.pairs, "grams") == cuts
    and report.undocumented.flat_map(boundary => boundary.pairs) == report.pairs
    and cuts.all(cut => tests.contains("f({cut})") and tests.contains("f({cut + 1})"))
}

test "two listed offers each have both edges, in either order" {
  expect keeps_every_edge(each([200_000, 100_000], [100_000, 200_000]), each(0..50))
}

test "nine listed offers each have both edges, whether the points rise or fall" {
  ends = List.filled_by(9, index => 100_000 * (index + 1))
  expect keeps_every_edge(each(ends, ends.reversed()), each(0..50))
}

test "two listed offers in one zone of 40 each have both edges" {
  plan = Plan {
    inputs: [Input.integer("grams", 1, 30_000), forty_zones()],
    points: [1995, 995].map(grams => [
      InputValue.integer("grams", grams),
      :category("zone", "z17"),
    ]),
    seed: each(0..50),
  }

  (report, _) = cases.run(plan, values => {
    is_in_band = 990 <= values[0] <= 1000 or 1990 <= values[0] <= 2000
    if is_in_band and values[1] == 17 { "offer" } else { "normal" }
  })

  expect Set.of(cuts_in(report.pairs, "grams")) == Set.of([989, 1000, 1989, 2000])
}

test "with one input, the advised budget finds both ends of a listed offer" {
  plan = advised(grams_plan(each(0..50)))
  (report, _) = cases.run(plan, values => offer_between(777_770, 777_790, values[0]))
  expect cuts_in(report.pairs, "grams") == [777_769, 777_790]
}

test "with one input, the advised budget finds both ends of 40 listed offers" {
  centers = List.filled_by(40, index => 600 * (index + 1) * (index + 1) + 1234)
  plan = Plan {
    ..grams_plan(each(0..50)),
    points: centers.map(center => [InputValue.integer("grams", center)]),
  }

  (report, _) = cases.run(advised(plan), values => {
    if centers.any(center => (values[0] - center).abs() <= 5) { "offer" } else { "normal" }
  })

  expect cuts_in(report.pairs, "grams") == centers.flat_map(center => [center - 6, center + 5])
}
