// Any number of offers, each with a listed point somewhere in it, in any order.

import edges { Input, InputValue, Plan, Report, Threshold }
import random { Rng }
import ./advice { advised }
import ./cases
import ./helpers { cuts_in, forty_zones, numbered }
import ./model { Call, Values }

// The offers are ranges of grams, in rising order. If there are zones, they are only for one.
data Sale { plan: Plan, offers: List<(Int, Int)>, zone: Int }

// Each offer lies at the top of a slot of its own. So it ends at a round number, which is where
// bisection lands.
fn Sale.new(seed: Int, width_in: fn(edit Rng, Int) -> Int) -> Sale {
  var rng = random.new(seed)
  slot = [100, 1000, 4096, 100_000, 1_000_000_000_000][rng.below(5)]
  count = 1 + rng.below(9)
  offers = List.filled_by(count, index => {
    high = slot * (index + 1)
    (high - width_in(edit rng, slot) + 1, high)
  })

  var inputs: List<Input> = [Input.integer("grams", 0, slot * (count + 1))]
  zone = rng.below(40)
  var others = List<InputValue>()
  if rng.chance(0.5) {
    inputs.push(forty_zones())
    others.push(:category("zone", "z{zone}"))
  }

  if rng.chance(0.3) {
    inputs.push(Input.integer("cents", 0, 100_000))
    others.push(:integer("cents", rng.below(100_001)))
  }

  var points = offers.map(((low, high)) => {
    others + [InputValue.integer("grams", low + rng.below(high - low + 1))]
  })

  rng.shuffle(edit points)
  Sale { plan: Plan { inputs, points, budget: 2000 * inputs.size, seed }, offers, zone }
}

fn Sale.is_in_zone(self, values: Values) -> Bool {
  every axis, input in @plan.inputs { not input.is_category() or values[axis] == @zone }
}

fn Sale.run(self) -> (Report, List<Call>) {
  cases.run(@plan, values => {
    is_in_band = @offers.any(((low, high)) => low <= values[0] <= high)
    if is_in_band and @is_in_zone(values) { "offer" } else { "normal" }
  })
}

// Up to half of the slot, with any number of digits.
fn small_width(edit rng: Rng, slot: Int) -> Int {
  1 + rng.below(max(1, (slot / 2) >> rng.below(20)))
}

test "offers that are no wider than the gaps between them have all their edges" (seed: Int) {
  var sale = Sale(seed, small_width)
  sale.plan = each(sale.plan, advised(sale.plan))
  expect Set.of(cuts_in(sale.run().0.examples(), "grams"))
    == Set.of(sale.offers.flat_map(((low, high)) => [low - 1, high]))
}

test "a narrower gap has both its edges too, if a call lands in it in good time" (seed: Int) {
  sale = Sale(seed, (edit rng, slot) => slot - 1 - rng.below(slot / 50))
  (report, calls) = sale.run()
  cuts = cuts_in(report.examples(), "grams")
  early = calls[..calls.size / 2].filter(call => sale.is_in_zone(call.values))
  for index in 1..sale.offers.size {
    (below, above) = (sale.offers[index - 1].1, sale.offers[index].0)
    if early.any(call => below < call.values[0] < above) {
      expect cuts.has(below) and cuts.has(above - 1)
    }
  }
}

test "the advised budget finds every side of an offer, whatever its ranges" (seed: Int) {
  var rng = random.new(seed)
  reaches = List.filled_by(1 + rng.below(4), _ => Int.max_value() >> rng.below(61))
  sides = reaches.map(reach => (-small_width(edit rng, reach), small_width(edit rng, reach) - 1))
  plan = Plan {
    inputs: List.filled_by(sides.size, axis => {
      Input.integer("n{axis}", -reaches[axis], reaches[axis])
    }),
    points: [List.filled_by(sides.size, axis => InputValue.integer("n{axis}", 0))],
    seed,
  }

  (report, _) = cases.run(advised(plan), values => {
    "{every axis, (low, high) in sides { low <= values[axis] <= high }}"
  })

  found = Set.of(report.pairs.map(pair => (pair.input(), pair.lower.point.integer(pair.input()))))
  for axis, (low, high) in sides {
    expect found.has(("n{axis}", low - 1)) and found.has(("n{axis}", high))
  }
}

// Each band has a price of its own in each zone and class, so few points share an outcome.
test "on the advised budget, right thresholds agree whatever points are listed" (seed: Int) {
  var rng = random.new(seed)
  (zones, classes) = (2 + rng.below(30), 2 + rng.below(6))
  limits = List.filled_by(1 + rng.below(4), band => 1000 * band + 1 + rng.below(999))
  points: List<List<InputValue>> = List.filled_by(1 + rng.below(20), _ => {
    grams = if rng.chance(0.3) { limits[rng.below(limits.size)] } else { rng.below(5000) }
    [
      InputValue.integer("grams", grams),
      :category("zone", "z{rng.below(zones)}"),
      :category("class", "c{rng.below(classes)}"),
    ]
  })

  plan = Plan {
    inputs: [
      Input.integer("grams", 0, 30_000),
      numbered("zone", "z", zones),
      numbered("class", "c", classes),
    ],
    documented: limits.map(limit => Threshold.at_most("grams", limit))
      + [Threshold.depends_on("zone"), Threshold.depends_on("class")],
    points,
    seed,
  }

  (report, _) =
    cases.run(advised(plan), values => "{limits.count(limit => values[0] > limit)} {values[1..]}")
  expect report.agrees()
}
