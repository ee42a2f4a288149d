// A row has to be tried at each of its ends, in every category that it covers. The promised probes
// do that for the first category of each input, and a tour goes through the rest. It then goes
// along the rows' borders, since a long end may meet several rows, and be wrong beside just one.

import ./scopes { Scope }
import ./space { Position, Range, Space }
import ./tables { PlacedRow, Table }

// The second leg starts when the first has no paths left.
internal type Tour { rows: List<TouredRow>, ends: EndsLeg = EndsLeg {}, borders: BordersLeg }

type TouredRow {
  placed: PlacedRow,
  // The positions inside the row that were promised, and then those that have been on the tour.
  visited: List<Position>,
}

internal fn Tour.new(space: Space, published: Table) -> Tour {
  proved require published.is_in(space)

  Tour {
    rows: published.rows.map(placed => TouredRow {
      placed,
      visited: placed.promised_inside(space),
    }),
    borders: BordersLeg(published),
  }
}

internal fn Tour.is_over(self) -> Bool { @borders.is_over() }

// Returns the next two positions to probe. Both are inside one row.
internal fn Tour.next(edit self) -> List<Position>? {
  @ends.next(edit @rows) else @borders.next(edit @rows)
}

// Tries each row's ends in its other categories. Stop 0 would be the promised probes.
type EndsLeg { row_index: Int = 0, stop: Int = 1 }

fn EndsLeg.next(edit self, edit rows: [TouredRow]) -> List<Position>? {
  while @row_index < rows.size {
    edit row = rows[@row_index]
    if row.placed.scope.by_axis.any(
      values => values is :categories(covered) and @stop < covered.size
    ) {
      corners = corners_of(row.placed, @stop)
      row.visited.extend(corners)
      @stop += 1
      return corners
    }

    @row_index += 1
    @stop = 1
  }

  none
}

// Each category is judged by itself, so a stop moves every categorical input on at once. And two
// opposite corners have all of a row's ends between them.
fn corners_of(placed: PlacedRow, stop: Int) -> List<Position> {
  var least = placed.scope.by_axis.map(values => {
    if values is :categories(covered) {
      covered.key_at(stop % covered.size)
    } else {
      values.typical()
    }
  })

  var greatest = copy least
  for ends in placed.ends {
    least[ends.axis] = ends.least
    greatest[ends.axis] = ends.greatest
  }

  [least, greatest]
}

// Tries each row along its borders, in the categories where it hasn't been there yet.
type BordersLeg {
  // For each row, the least ranges that hold its scope.
  hulls: List<List<Range>>,
  // The next row whose borders are to be put among the waiting paths.
  row_index: Int = 0,
  waiting: Deque<List<Position>> = Deque(),
}

fn BordersLeg.new(published: Table) -> BordersLeg {
  BordersLeg {
    hulls: published.rows.map(placed => placed.scope.by_axis.map(values => values.hull())),
  }
}

fn BordersLeg.is_over(self) -> Bool { @row_index == @hulls.size and @waiting.is_empty() }

fn BordersLeg.next(edit self, edit rows: [TouredRow]) -> List<Position>? {
  while @waiting.is_empty() and @row_index < rows.size {
    @queue_borders(edit rows, @row_index)
    @row_index += 1
  }

  @waiting.pop_front()
}

// Only this row's side of each border is queued. The other side comes with the other row.
fn BordersLeg.queue_borders(edit self, edit rows: [TouredRow], index: Int) {
  for other in 0..rows.size {
    if not are_close(@hulls[index], @hulls[other]) { continue }
    if rows[index].placed.row.outcome == rows[other].placed.row.outcome { continue }

    border = rows[index].placed.scope.border_with(rows[other].placed.scope) else continue
    edit visited = rows[index].visited
    for position in stops_on(border, visited) {
      // The path starts at a promised probe inside the row, which costs nothing. If the border
      // gives another outcome, the search then has a gap to narrow, and finds where the row goes
      // wrong.
      @waiting.push_back([visited[0], position])
      visited.push(position)
    }
  }
}

// Most rows of a large table are far apart, and their hulls show that quickly.
fn are_close(a: [Range], b: [Range]) -> Bool {
  every axis, range in a {
    i128(max(range.low, b[axis].low)) - min(range.high, b[axis].high) <= 1
  }
}

// The positions that it takes for a border to have been visited in each of its categories.
fn stops_on(border: Scope, visited: [Position]) -> List<Position> {
  on_it = visited.filter(at => border.admits(at))
  middle = border.typical()
  var stops: List<Position> = if on_it.is_empty() { [middle] } else { [] }
  for axis, values in border.by_axis {
    :categories(covered) = values else continue
    for stop, category in covered.difference(Set.of(on_it.map(at => at[axis]))).keys() {
      if stop == stops.size { stops.push(middle) }
      stops[stop][axis] = category
    }
  }

  stops
}
