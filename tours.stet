// A row has to be tried at each of its ends, in every category that it covers. The promised probes
// do that for the first category of each input, and a tour goes through the rest.

import ./space { Position }
import ./tables { PlacedRow }

internal type Tour { rows: List<PlacedRow>, row_index: Int = 0, stop: Int = 1 }

internal fn Tour.new(rows: [PlacedRow]) -> Tour { Tour { rows } }

internal fn Tour.is_over(self) -> Bool { @row_index == @rows.size }

// Returns the next two positions to probe. Both are inside one row.
internal fn Tour.next(edit self) -> List<Position>? {
  while @rows.get(@row_index) is some(placed) {
    if placed.scope.any(values => values is :categories(covered) and @stop < covered.size) {
      corners = corners_of(placed, @stop)
      @stop += 1
      return corners
    }

    @row_index += 1
    @stop = 1
  }

  none
}

// Each category is judged by itself, so a stop moves every categorical input on at once. And two
// opposite corners have all of a row's ends between them.
fn corners_of(placed: PlacedRow, stop: Int) -> List<Position> {
  var least = placed.scope.map(values => {
    if values is :categories(covered) {
      covered.key_at(stop % covered.size)
    } else {
      values.typical()
    }
  })

  var greatest = copy least
  for ends in placed.ends {
    least[ends.axis] = ends.least
    greatest[ends.axis] = ends.greatest
  }

  [least, greatest]
}
