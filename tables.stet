// Rows that have been checked against the inputs and each other, and placed in their space.

part proofs/tables

import ./conditions { Condition, Flaw }
import ./probes { Pair }
import ./promises {
  covers_row_from, divides, is_at_end, is_consistent, is_end, meets, permits, starts_or_stops,
  tells_apart,
}
import ./rows { Row }
import ./scopes { Scope }
import ./space { Input, Position, Space, moved }

internal type Table {
  internal readonly rows: List<PlacedRow>,
  // For each axis, the cuts where some row's condition starts or stops.
  cuts: List<List<Int>>,
}

internal type PlacedRow {
  internal readonly row: Row,
  internal readonly scope: Scope,
  // One for each of its conditions on an integer input.
  internal readonly ends: List<Ends>,
}

// The least and greatest values of an input that a row allows.
internal data Ends { axis: Int, least: Int, greatest: Int }

pub data BadRow { row: Row, flaw: Flaw }

BadRow is Shown {
  fn text(self) -> Text { "can't check the row \"{@row}\": {@flaw.reason()}" }
}

// Some point meets both rows, and they have different outcomes. They are in the plan's order.
pub data ConflictingRows { first: Row, second: Row }

ConflictingRows is Shown {
  fn text(self) -> Text {
    "the rows \"{@first}\" and \"{@second}\" give different outcomes for the same point"
  }
}

internal fn Table.new(space: Space, rows: [Row]) -> Table fails BadRow | ConflictingRows {
  claim if succeeds { identical(result.source(), rows) and result.is_in(space) }

  placed = rows.map(row => place(space, row) catch flaw { fail BadRow { row, flaw } })
  for index, later in placed {
    invariant every second in 0..index {
      every first in 0..second { placed[first].is_compatible(placed[second]) }
    }

    for earlier in placed[..index] {
      if earlier.scope.overlaps(later.scope) and earlier.row.outcome != later.row.outcome {
        fail ConflictingRows { first: earlier.row, second: later.row }
      }
    }
  }

  Table { rows: placed, cuts: space.inputs.map(input => cuts_in(input, rows)) }
}

// The rows as the plan gave them.
internal spec fn Table.source(self) -> [Row] { @rows.map(placed => placed.row) }

// Whether a table says just what its rows do, and they don't conflict.
internal spec fn Table.is_in(self, space: Space) -> Bool {
  (every placed in @rows { placed.is_in(space) })
    and is_consistent(space.inputs, @source())
    and @cuts.size == space.inputs.size
    and every axis, input in space.inputs {
      every cut in @cuts[axis] { starts_or_stops(@source(), input, cut) }
    }
}

internal spec fn PlacedRow.is_in(self, space: Space) -> Bool {
  @scope.is_of(space.inputs, @row.conditions)
    and @ends.size <= @row.conditions.size
    and (every ends in @ends { ends.are_of(@scope) })
    and every axis, input in space.inputs {
      every condition in @row.conditions {
        if condition.input() == input.name and input.domain is :integers(_, _) {
          any ends in @ends { ends.axis == axis }
        }
      }
    }
}

spec fn Ends.are_of(self, scope: Scope) -> Bool {
  scope.by_axis.get(@axis) is some(:integers(range))
    and range.low == @least
    and range.high == @greatest
}

spec fn PlacedRow.is_compatible(self, other: PlacedRow) -> Bool {
  @row.outcome == other.row.outcome
    or every position: Position { not (@scope.holds(position) and other.scope.holds(position)) }
}

fn cuts_in(input: Input, rows: [Row]) -> List<Int> {
  proved require every row in rows {
    every condition in row.conditions { condition.is_ordered() }
  }

  claim every cut in result { starts_or_stops(rows, input, cut) }

  var cuts = Set<Int>()
  for row in rows {
    for condition in row.conditions {
      if condition.input() == input.name { cuts.extend(starts_and_stops(input, condition)) }
    }
  }

  cuts.keys()
}

// The cuts where a condition on this input starts or stops. Some value has to meet it.
fn starts_and_stops(input: Input, condition: Condition) -> List<Int> {
  proved require condition.input() == input.name and condition.is_ordered()
  claim every cut in result {
    permits(condition, input, cut) != permits(condition, input, cut + 1)
  }

  match condition {
    :between(_, low, high) => if low > input.range().low { [low - 1, high] } else { [high] }
    :among(_, wanted) => {
      :categories(names) = input.domain else panic("the row was placed")
      named = Set.of(wanted)
      cuts = List.filled_by(names.size - 1, cut => cut)
      cuts.filter(cut => named.has(names[cut]) != named.has(names[cut + 1]))
    }
  }
}

fn place(space: Space, row: Row) -> PlacedRow fails Flaw {
  claim if succeeds { result.row == row and result.is_in(space) }
  claim if succeeds {
    every condition in row.conditions { condition.is_ordered() }
  }

  scope = Scope(space, row.conditions)
  ends = row.conditions.filter_map(condition => {
    axis = space.axis_named(condition.input()) else panic("the condition was checked")
    :integers(range) = scope.by_axis[axis] else return none
    some(Ends { axis, least: range.low, greatest: range.high })
  })

  PlacedRow { row, scope, ends }
}

// Whether the table states two different outcomes for a pair's points.
internal fn Table.documents(self, pair: Pair) -> Bool {
  spec space = pair.lower.point.space

  claim if @is_in(space) and result {
    tells_apart(space.inputs, @source(), pair.lower.point.position, pair.upper.point.position)
  }

  below = @row_at(pair.lower.point.position) else return false
  above = @row_at(pair.upper.point.position) else return false
  below.row.outcome != above.row.outcome
}

// Any other row that a position meets has the same outcome as this one.
fn Table.row_at(self, position: Position) -> read PlacedRow? {
  @rows.first_where(placed => placed.scope.admits(position))
}

// Two positions are in the same section unless some row's condition starts or stops between them.
internal fn Table.section_of(self, position: Position) -> List<Int> {
  proved require position.size == @cuts.size
  claim result == @section_at(position)

  List.filled_by(@cuts.size, axis => @cuts[axis].count(cut => cut < position[axis]))
}

// What `section_of` returns. Proofs use this, since it has a value for every position.
internal spec fn Table.section_at(self, position: [Int]) -> [Int] {
  range_list(0, @cuts.size).map(axis => @cuts_below(axis, position.get(axis) else 0))
}

spec fn Table.cuts_below(self, axis: Int, value: Int) -> Int {
  if @cuts.get(axis) is some(cuts) { cuts.count(cut => cut < value) } else { 0 }
}

// The probes that are promised for a row: each end and the value just outside it, where the range
// allows, or a single probe if it has no ends.
fn PlacedRow.promised(self, space: Space) -> List<Position> {
  proved require @is_in(space)
  claim @is_covered_by(result, space)
  claim result.size <= max(1, 4 * @ends.size)

  base = @scope.typical()
  if @ends.is_empty() { return [base] }

  var positions = List<Position>()
  for done, ends in @ends {
    invariant every earlier in @ends[..done] { earlier.are_covered_by(positions, base, space) }

    range = space.range(ends.axis)
    if ends.least > range.low { positions.push(moved(base, ends.axis, ends.least - 1)) }
    positions.append([moved(base, ends.axis, ends.least), moved(base, ends.axis, ends.greatest)])
    if ends.greatest < range.high { positions.push(moved(base, ends.axis, ends.greatest + 1)) }
  }

  positions
}

// Those of its promised probes that meet the row. There's always at least one.
internal fn PlacedRow.promised_inside(self, space: Space) -> List<Position> {
  proved require @is_in(space)

  @promised(space).filter(position => @scope.admits(position))
}

// Adds the rows' promised probes to some others, and lists a point that they share once.
internal fn Table.with_promised(self, space: Space, others: [Position]) -> List<Position> {
  proved require @is_in(space)
  claim every other in others { result.has(other) }
  claim every placed in @rows {
    covers_row_from(placed.scope.base(), result, space.inputs, placed.row)
  } by {
    covers_its_row(placed, space, result)
  }

  claim result.size <= others.size + @source().sum(row => max(1, 4 * row.conditions.size))

  var positions = Set.of(others)
  for done, placed in @rows {
    invariant every other in others { positions.has(other) }
    invariant every earlier in @rows[..done] { earlier.is_covered_by(positions.keys(), space) }

    spec before = positions.keys()
    its_own = placed.promised(space)
    positions.extend(its_own)
    proof stays_covered(placed, space, its_own, positions.keys())
    prove every earlier in @rows[..done] { earlier.is_covered_by(positions.keys(), space) } by {
      stays_covered(earlier, space, before, positions.keys())
    }
  }

  positions.keys()
}

spec fn PlacedRow.is_covered_by(self, positions: [Position], space: Space) -> Bool {
  (if @ends.is_empty() { positions.has(@scope.base()) })
    and every ends in @ends { ends.are_covered_by(positions, @scope.base(), space) }
}

spec fn Ends.are_covered_by(self, positions: [Position], base: [Int], space: Space) -> Bool {
  0 <= @axis < base.size
    and space.inputs.get(@axis) is some(input)
    and positions.has(base.with_item_at(@axis, @least))
    and positions.has(base.with_item_at(@axis, @greatest))
    and (if @least > input.range().low { positions.has(base.with_item_at(@axis, @least - 1)) })
    and if @greatest < input.range().high { positions.has(base.with_item_at(@axis, @greatest + 1)) }
}
