// Tables whose function is off by one where two rows meet.

import edges { Input, Plan, Row }
import random { Rng }
import ./advice { advised }
import ./cases
import ./helpers { numbered, parcel_inputs }
import ./model { Values, ends_of, is_inside, replaced, stated }

const band_limits = [0, 500, 2000, 5000, 10_000, 20_000]

fn parcel_plan(longest: Int, seed: Int) -> Plan {
  refusals: List<Row> = [
    Row.gives("refused").when_between("length", 121, longest),
    Row.gives("refused").when_between("grams", 20_001, 30_000),
  ]

  bands = List.filled_by(5, band => {
    row = Row.gives("band {band + 1}").when_between("length", 1, 120)
    row.when_between("grams", band_limits[band] + 1, band_limits[band + 1])
  })

  Plan { inputs: parcel_inputs(longest), rows: refusals + bands, seed }
}

// The lax zone takes a gram too much.
fn parcel(values: Values, lax_zone: Int?) -> Text {
  heaviest = if lax_zone == values[2] { 20_001 } else { 20_000 }
  if values[1] > 120 or values[0] > heaviest { return "refused" }
  "band {band_limits[..5].count(limit => values[0] > limit)}"
}

fn flags_the_gram(plan: Plan, zone: Int) -> Bool {
  (report, _) = cases.run(plan, values => parcel(values, zone))
  :contradicted(probes) = report.rows[1].verdict else return false
  probes.all(it => it.point.integer("grams") == 20_001 and it.point.category("zone") == "z{zone}")
    and report.rows.count(check => check.verdict is :confirmed) == 6
    and not report.agrees()
}

test "a gram too many in one zone is flagged, however far another row's range reaches" {
  plan = parcel_plan(each(300, 1000), each(0..50))
  expect flags_the_gram(plan, 31) and flags_the_gram(advised(plan), 31)

  // Here the part of the advice that's for the rows themselves is enough.
  expect flags_the_gram(Plan { ..plan, budget: 1140 }, 31)
}

test "a gram too many is flagged in whichever zone it is" {
  expect flags_the_gram(parcel_plan(300, 0), each(0..40))
}

test "a table of weight bands agrees if no zone takes too much" {
  plan = parcel_plan(300, each(0..50))
  (report, _) = cases.run(each(plan, advised(plan)), values => parcel(values, none))
  expect report.agrees() and "{report}".lines()[0] == "rows confirmed: 7 of 7"
}

// The least and greatest values that a row allows of each input.
type Block = List<(Int, Int)>

// A table without gaps, over ranges that are too wide for samples to fill.
data Tariff { plan: Plan, blocks: List<Block> }

fn Tariff.new(edit rng: Rng) -> Tariff {
  var inputs = List.filled_by(1 + rng.below(3), axis => {
    Input.integer("n{axis}", 0, [9, 300, 30_000, 1_000_000_000][rng.below(4)])
  })

  for axis in 0..rng.below(3) { inputs.push(numbered("k{axis}", "c", 1 + rng.below(40))) }

  rng.shuffle(edit inputs)
  var blocks: List<Block> = [inputs.map(ends_of)]
  for _ in 0..rng.below(12) {
    (index, axis) = (rng.below(blocks.size), rng.below(inputs.size))
    (low, high) = blocks[index][axis]
    if low == high { continue }

    cut = low + rng.below(1 + rng.below(high - low))
    blocks.push(copy blocks[index])
    blocks[index][axis] = (low, cut)
    blocks[blocks.size - 1][axis] = (cut + 1, high)
  }

  rng.shuffle(edit blocks)
  rows = blocks.map(block => row_of("fare {rng.below(5)}", inputs, block))
  Tariff { plan: advised(Plan { inputs, rows, seed: rng.below(1000) }), blocks }
}

// It has no condition on an input that it doesn't limit.
fn row_of(outcome: Str, inputs: [Input], block: Block) -> Row {
  var row = Row.gives(outcome)
  for axis, (low, high) in block {
    input = inputs[axis]
    if (low, high) == ends_of(input) { continue }

    row = match input.domain {
      :categories(names) => row.when(input.name, copy names[low..high + 1])
      :integers(_, _) => row.when_between(input.name, low, high)
    }
  }

  row
}

// One row's outcome reaches a step into another, all along their border in one category.
data Slip { spreading: Int, invaded: Int, axis: Int, step: Int, category: (Int, Int)? }

fn Tariff.slips(self, edit rng: Rng) -> List<Slip> {
  var slips = List<Slip>()
  for spreading, from in @blocks {
    for invaded, into in @blocks {
      shared = List.filled_by(from.size, axis => {
        (max(from[axis].0, into[axis].0), min(from[axis].1, into[axis].1))
      })

      [axis] =
        List.filled_by(from.size, it => it).filter(it => shared[it].0 > shared[it].1) else continue
      if shared[axis].0 > shared[axis].1 + 1 { continue }
      if @plan.rows[spreading].outcome == @plan.rows[invaded].outcome { continue }

      other = rng.below(from.size)
      (low, high) = shared[other]
      category: (Int, Int)? = if other != axis and @plan.inputs[other].is_category() {
        (other, low + rng.below(high - low + 1))
      } else {
        none
      }

      step = (into[axis].0 - from[axis].0).sign()
      slips.push(Slip { spreading, invaded, axis, step, category })
    }
  }

  slips
}

fn Tariff.fare(self, values: Values) -> Text { stated(@plan, values) else panic("a gap") }

fn Tariff.fare_with(self, slip: Slip, values: Values) -> Text {
  behind = replaced(values, slip.axis, values[slip.axis] - slip.step)
  has_slipped = is_inside(@plan, @plan.rows[slip.invaded], values)
    and behind[slip.axis] >= 0
    and behind[slip.axis] <= ends_of(@plan.inputs[slip.axis]).1
    and is_inside(@plan, @plan.rows[slip.spreading], behind)
    and (if slip.category is some((axis, category)) { values[axis] == category } else { true })
  @fare(if has_slipped { behind } else { values })
}

test "on the advised budget, an off-by-one along any border is flagged" (seed: Int) {
  var rng = random.new(seed)
  tariff = Tariff(edit rng)
  var slips = tariff.slips(edit rng)
  rng.shuffle(edit slips)
  for slip in slips.first_items(5) {
    (report, _) = cases.run(tariff.plan, values => tariff.fare_with(slip, values))
    expect report.rows[slip.invaded].verdict is :contradicted(_) and not report.agrees()
  }
}

test "on the advised budget, a right table agrees" (seed: Int) {
  var rng = random.new(seed)
  tariff = Tariff(edit rng)
  expect cases.run(tariff.plan, values => tariff.fare(values)).0.agrees()
}
