// A listed point may lie inside a special case that's too small for a sample to hit, and too large
// for its neighbors to leave. A survey walks out from the point on every side, so that the search
// has a gap to narrow across each edge of that case.

import ./cuts { KnownCuts }
import ./listed { with_neighbors }
import ./probes { History }
import ./space { Position, Space, moved }

data Look { point_index: Int, aim: Aim }

type Aim =
  // If a corner of the point's cell has another outcome, there's a cut that isn't known yet. These
  // cost little, so they come first, and tell which points to walk from before the others.
  | lowest_corner
  | highest_corner
  // A report can't agree until some pair has the point's outcome.
  | any_pair
  | every_side
  // An axis, and how far along it to go. A walk doubles that until the outcome changes, so it can't
  // step over a gap that's as wide as the way that it has come.
  | walk(Int, i128)
  // A probe that had another outcome in the point's cell.
  | stray(Position)

internal type Survey {
  points: List<Position>,
  waiting: Deque<Look>,
  // The last look's point and corner, if it was at one.
  pending: (Int, Position)? = none,
  // The points whose walks have been queued.
  walked: Set<Int> = Set(),
  // How many probes have been reviewed, and which of them were strays the last time.
  reviewed: Int = 0,
  strays: List<Position> = [],
}

// The listed points and their neighbors must have been probed.
internal fn Survey.new(history: History, listed_points: [Position]) -> Survey {
  // A neighbor with another outcome is at one edge of something, whose other edges matter too.
  neighbors = listed_points.flat_map(point => {
    outcome = history.outcomes[point]
    with_neighbors(history.space, point).filter(at => history.outcomes[at] != outcome)
  })

  points = Set.of(copy listed_points + neighbors).keys()
  rounds: List<List<Aim>> = [[:lowest_corner, :highest_corner], [:any_pair], [:every_side]]
  var waiting = Deque<Look>()
  for aims in rounds {
    for point_index in 0..points.size {
      for aim in aims { waiting.push_back(Look { point_index, aim }) }
    }
  }

  Survey { points, waiting }
}

// A review goes through all of the points, so it waits for as many new probes.
internal fn Survey.has_work(self, history: History) -> Bool {
  not @waiting.is_empty() or 0 < @points.size <= history.outcomes.size - @reviewed
}

// Returns a path, which has to be probed before the next call. If it has two stops, the first has
// a listed point's outcome. The paired outcomes are those that some pair has.
internal fn Survey.next(
  edit self,
  history: History,
  known: KnownCuts,
  paired_outcomes: Set<Text>,
) -> List<Position>? {
  if @pending.take() is some((point_index, corner))
      and history.outcomes[corner] != history.outcomes[@points[point_index]] {
    @waiting.push_front(Look { point_index, aim: :every_side })
  }

  if @waiting.is_empty() { @review(history, known, paired_outcomes) }
  while @waiting.pop_front() is some(look) {
    if @path_for(look, history, known, paired_outcomes) is some(path) { return path }
  }

  none
}

// Returns none if a look needs no probe.
fn Survey.path_for(
  edit self,
  look: Look,
  history: History,
  known: KnownCuts,
  paired_outcomes: Set<Text>,
) -> List<Position>? {
  (space, point_index) = (history.space, look.point_index)
  point = copy @points[point_index]
  match look.aim {
    :lowest_corner => @glance(point_index, known.cell_of(space, point))
    :highest_corner => @glance(point_index, known.top_of_cell(space, point))
    :any_pair => {
      if paired_outcomes.has(history.outcomes[point]) { return none }

      // No pair has the point's outcome, so any pair has a probe that differs from it, and costs
      // nothing. The first will do. Narrowing the way there finds where that outcome ends.
      [point, (try history.pairs.first()).lower.point.position]
    }
    :every_side => {
      if not @walked.add(point_index) { return none }
      for axis in reverse 0..point.size {
        for offset in [1, -1] {
          @waiting.push_front(Look { point_index, aim: :walk(axis, offset) })
        }
      }

      none
    }
    :walk(axis, offset) => {
      (near, far) = (along(space, point, axis, offset / 2), along(space, point, axis, offset))
      if near == far or history.outcomes[near] != history.outcomes[point] { return none }
      @waiting.push_front(Look { point_index, aim: :walk(axis, offset * 2) })
      [near, far]
    }
    :stray(position) => {
      if known.cell_of(space, position) != known.cell_of(space, point) { return none }
      [point, position]
    }
  }
}

fn Survey.glance(edit self, point_index: Int, corner: Position) -> List<Position> {
  @pending = (point_index, corner)
  [corner]
}

// It stops short where the range ends.
fn along(space: Space, point: Position, axis: Int, offset: i128) -> Position {
  range = space.range(axis)
  moved(point, axis, Int((offset + point[axis]).clamp(range.low, range.high)))
}

// Any probe may land in a gap that a walk stepped over. It then has another outcome than a point in
// its cell, and stays a stray until cuts have been found between it and all such points.
fn Survey.review(edit self, history: History, known: KnownCuts, paired_outcomes: Set<Text>) {
  var by_cell = Map<Position, Map<Text, Int>>()
  for point_index, point in @points {
    outcome = history.outcomes[point]
    by_cell.get_or_insert(known.cell_of(history.space, point), Map())[outcome] = point_index
    if not paired_outcomes.has(outcome) { @waiting.push_back(Look { point_index, aim: :any_pair }) }
  }

  var positions = replace(edit @strays, [])
  for index in @reviewed..history.outcomes.size { positions.push(history.outcomes.key_at(index)) }

  @reviewed = history.outcomes.size
  for position in positions {
    by_outcome = by_cell.get(known.cell_of(history.space, position)) else continue
    for outcome, point_index in by_outcome {
      if outcome == history.outcomes[position] { continue }

      @waiting.push_back(Look { point_index, aim: :stray(position) })
      @strays.push(position)
      break
    }
  }
}
