// The cuts where the answer is known to change somewhere. Most boundaries run straight, so these
// predict where it changes elsewhere.

import sorted { SortedSet }
import ./space { Position, Range, Space, moved }

internal type KnownCuts { by_axis: List<SortedSet<Int>> }

internal fn KnownCuts.new(space: Space) -> KnownCuts {
  KnownCuts { by_axis: space.inputs.map(_ => SortedSet<Int>.new()) }
}

internal fn KnownCuts.add(edit self, axis: Int, cut: Int) { _ = @by_axis[axis].add(cut) }

// The known cuts divide the space into cells. Returns the lowest corner of a position's cell.
internal fn KnownCuts.cell_of(self, space: Space, position: Position) -> Position {
  List.filled_by(position.size, axis => {
    below = @by_axis[axis].iter().less_than(position[axis]).descending().first()
    if below is some(cut) { cut + 1 } else { space.range(axis).low }
  })
}

// Returns the highest corner of a position's cell.
internal fn KnownCuts.top_of_cell(self, space: Space, position: Position) -> Position {
  List.filled_by(position.size, axis => {
    @by_axis[axis].iter().at_least(position[axis]).first() else space.range(axis).high
  })
}

// Returns a path from start to end that splits the way between them. They must be more than a step
// apart. The inputs that differ are halved first, and then the distance in the last of them.
internal fn KnownCuts.split(self, start: Position, end: Position) -> List<Position> {
  axes = differing_axes(start, end)
  [axis] = axes else {
    var mixed = copy start
    for changed in axes[..axes.size / 2] { mixed[changed] = end[changed] }
    return [start, mixed, end]
  }

  range = Range { low: min(start[axis], end[axis]), high: max(start[axis], end[axis]) }
  var stops: List<Int> = if @most_central(axis, range) is some(cut) {
    [range.low, cut, cut + 1, range.high]
  } else {
    [range.low, range.middle(), range.high]
  }

  if start[axis] > end[axis] { stops.reverse() }
  stops.map(stop => moved(start, axis, stop))
}

// The known cut inside a range that's nearest to its middle.
fn KnownCuts.most_central(self, axis: Int, range: Range) -> Int? {
  middle = range.middle()
  inside = @by_axis[axis].iter().at_least(range.low).less_than(range.high)
  above = inside.greater_than(middle).first()
  below = inside.at_most(middle).descending().first() else return above
  if above is some(cut) and i128(cut) - middle < i128(middle) - below { cut } else { below }
}

fn differing_axes(a: Position, b: Position) -> List<Int> {
  List.filled_by(a.size, axis => axis).filter(axis => a[axis] != b[axis])
}

internal fn are_neighbors(a: Position, b: Position) -> Bool {
  differing_axes(a, b) is [axis] and (i128(a[axis]) - b[axis]).abs() == 1
}
