// A listed point may lie inside a special case that's too small for a sample to hit, and too large
// for its neighbors to leave. A survey compares the point with distant positions on every side, so
// that the search has a gap to narrow across each edge of that case.

import ./cuts { KnownCuts }
import ./listed { with_neighbors }
import ./probes { History }
import ./space { Position, Space, moved }

data Look { point_index: Int, aim: Aim }

type Aim =
  // If a corner of the point's cell has another outcome, there's a cut that isn't known yet. These
  // cost little where all is well, so they come first. They are repeated, since cells shrink.
  | lowest_corner
  | highest_corner
  // A report can't agree until some pair has the point's outcome, so this aims at one that hasn't.
  | any_pair
  // An axis, and one end of its range. This finds an edge even if its cut is known from elsewhere.
  | end(Int, Int)

internal type Survey {
  points: List<Position>,
  waiting: Deque<Look>,
  // The last look, if it was at a corner, and where that was.
  pending: (Look, Position)? = none,
}

// The listed points and their neighbors must have been probed.
internal fn Survey.new(history: History, listed_points: [Position]) -> Survey {
  space = history.space

  // A neighbor with another outcome is at one edge of something, whose other edges matter too.
  points = listed_points.flat_map(point => {
    outcome = history.outcomes[point]
    with_neighbors(space, point).filter(at => at == point or history.outcomes[at] != outcome)
  })

  var waiting = Deque<Look>()
  for point_index in 0..points.size {
    waiting.push_back(Look { point_index, aim: :lowest_corner })
    waiting.push_back(Look { point_index, aim: :highest_corner })
  }

  for point_index in 0..points.size { waiting.push_back(Look { point_index, aim: :any_pair }) }

  for point_index in 0..points.size {
    for axis, input in space.inputs {
      waiting.push_back(Look { point_index, aim: :end(axis, input.range().low) })
      waiting.push_back(Look { point_index, aim: :end(axis, input.range().high) })
    }
  }

  Survey { points, waiting }
}

// Returns a path from a listed point, which has to be probed before the next call. The point comes
// first, since the search prefers the first gap on a path.
internal fn Survey.next(
  edit self,
  history: History,
  known: KnownCuts,
  bordered: Set<Text>,
) -> List<Position>? {
  if @pending.take() is some((last, corner)) {
    if history.outcomes[corner] == history.outcomes[@points[last.point_index]] {
      @waiting.push_back(last)
    } else {
      // The cut that this led to may not be the nearest.
      @waiting.push_front(last)
    }
  }

  look = try @waiting.pop_front()
  point = @points[look.point_index]
  corner = match look.aim {
    :lowest_corner => known.cell_of(history.space, point)
    :highest_corner => known.top_of_cell(history.space, point)
    :any_pair => {
      if bordered.has(history.outcomes[point]) { return none }
      return [point, (try history.pairs.first()).lower.point.position]
    }
    :end(axis, value) => return [point, moved(point, axis, value)]
  }

  @pending = (look, corner)
  [point, corner]
}
