// A row has to be tried at each of its ends, in every category that it covers. The promised probes
// do that for the first category of each input, and a tour goes through the rest. It then goes
// along the rows' borders, since a long end may meet several rows, and be wrong beside just one.

import ./scopes { Scope }
import ./space { Position, Range, Space }
import ./tables { PlacedRow, Table }

internal type Tour {
  rows: List<PlacedRow>,
  // For each row, the least ranges that hold its scope.
  hulls: List<List<Range>>,
  // For each row, the positions inside it that were promised, or have been on the tour.
  visited: List<List<Position>>,
  row_index: Int = 0,
  stop: Int = 1,
  // How many rows have had their borders put among the waiting paths.
  rows_bordered: Int = 0,
  waiting: Deque<List<Position>> = Deque(),
}

internal fn Tour.new(space: Space, published: Table) -> Tour {
  proved require published.is_in(space)

  Tour {
    rows: published.rows,
    hulls: published.rows.map(placed => placed.scope.by_axis.map(values => values.hull())),
    visited: published.rows.map(
      placed => placed.promised(space).filter(at => placed.scope.admits(at))
    ),
  }
}

internal fn Tour.is_over(self) -> Bool { @rows_bordered == @rows.size and @waiting.is_empty() }

// Returns the next two positions to probe. Both are inside one row.
internal fn Tour.next(edit self) -> List<Position>? {
  while @rows.get(@row_index) is some(placed) {
    if placed.scope.by_axis.any(values => values is :categories(covered) and @stop < covered.size) {
      corners = corners_of(placed, @stop)
      @visited[@row_index].extend(corners)
      @stop += 1
      return corners
    }

    @row_index += 1
    @stop = 1
  }

  while @waiting.is_empty() and @rows_bordered < @rows.size {
    @queue_borders(@rows_bordered)
    @rows_bordered += 1
  }

  @waiting.pop_front()
}

// Each category is judged by itself, so a stop moves every categorical input on at once. And two
// opposite corners have all of a row's ends between them.
fn corners_of(placed: PlacedRow, stop: Int) -> List<Position> {
  var least = placed.scope.by_axis.map(values => {
    if values is :categories(covered) {
      covered.key_at(stop % covered.size)
    } else {
      values.typical()
    }
  })

  var greatest = copy least
  for ends in placed.ends {
    least[ends.axis] = ends.least
    greatest[ends.axis] = ends.greatest
  }

  [least, greatest]
}

// Only this row's side of each border is queued. The other side comes with the other row.
fn Tour.queue_borders(edit self, index: Int) {
  for other_index, other in @rows {
    if not are_close(@hulls[index], @hulls[other_index]) { continue }
    if other.row.outcome == @rows[index].row.outcome { continue }

    border = @rows[index].scope.border_with(other.scope) else continue
    for position in stops_on(border, @visited[index]) {
      @waiting.push_back([@visited[index][0], position])
      @visited[index].push(position)
    }
  }
}

// Most rows of a large table are far apart, and their hulls show that quickly.
fn are_close(a: [Range], b: [Range]) -> Bool {
  every axis, range in a {
    i128(max(range.low, b[axis].low)) - min(range.high, b[axis].high) <= 1
  }
}

// The positions that it takes for a border to have been visited in each of its categories.
fn stops_on(border: Scope, visited: [Position]) -> List<Position> {
  on_it = visited.filter(at => border.admits(at))
  middle = border.typical()
  var stops: List<Position> = if on_it.is_empty() { [middle] } else { [] }
  for axis, values in border.by_axis {
    :categories(covered) = values else continue
    for stop, category in covered.difference(Set.of(on_it.map(at => at[axis]))).keys() {
      if stop == stops.size { stops.push(middle) }
      stops[stop][axis] = category
    }
  }

  stops
}
