// Decides where to probe next. It only proposes: it can't call the function, and nothing that it
// believes reaches the report.
//
// Each proposal is a path. Once that has been probed, two stops in a row with different outcomes
// have a change between them, and that gap is split until its ends are neighbors.

import random { Rng }
import ./cuts { KnownCuts, are_neighbors }
import ./draws
import ./probes { History }
import ./space { Position, Space }

// The kinds of work take turns and get equal shares of the budget, so that a function that changes
// everywhere in one region can't keep the search from the rest.
type Activity =
  // Probing at random, and narrowing in on the first change that this shows.
  | sampling
  // Narrowing the gaps that the other activities passed over.
  | backlog

type Lane { jobs: Deque<Job> = Deque(), spent: Int = 0 }

type Job = narrow(Gap)

data Gap { start: Position, end: Position }

data Proposal {
  path: List<Position>,
  // Set if the known cuts are likely to account for any change on the path.
  expects_change: Bool = false,
}

internal type Search {
  space: Space,
  rng: Rng,
  lanes: List<Lane>,
  pending: (Activity, Proposal)? = none,
  pairs_noted: Int = 0,
  known: KnownCuts,
  // The outcomes that are on one side of some pair.
  bordered: Set<Text> = Set(),
  last_sample: Position? = none,
  last_sample_in_cell: Map<Position, Position> = Map(),
  // Every position before this one has been probed.
  sweep: Position,
}

internal fn Search.new(space: Space, seed: Int) -> Search {
  Search {
    space,
    rng: random.new(seed),
    lanes: Activity.all.map(_ => Lane {}),
    known: KnownCuts(space),
    sweep: space.first(),
  }
}

// Returns the positions to probe next, some of which may be known already. The last proposal must
// have been probed in full, and the space must have a point left that hasn't been.
internal fn Search.propose(edit self, history: History) -> List<Position> {
  @note_pairs(history)
  if @pending.take() is some((activity, proposal)) { @queue_gaps(history, activity, proposal) }

  turn = Activity.all.min_by(activity => @lanes[Int(activity)].spent) else panic("no activities")
  proposal = @next_proposal(history, turn) else Proposal { path: [] }

  // A turn that probes nothing is charged too, so that sampling always gets another, and the search
  // can't stall.
  @lanes[Int(turn)].spent += max(1, proposal.path.count(at => not history.outcomes.has(at)))
  @pending = (turn, proposal)
  proposal.path
}

fn Search.note_pairs(edit self, history: History) {
  for pair in history.pairs[@pairs_noted..] {
    @known.add(pair.axis, pair.cut())
    @bordered.add(pair.lower.outcome)
    @bordered.add(pair.upper.outcome)
  }

  @pairs_noted = history.pairs.size
}

fn Search.next_proposal(edit self, history: History, activity: Activity) -> Proposal? {
  if @lanes[Int(activity)].jobs.pop_front() is some(job) {
    return match job {
      :narrow(gap) => Proposal { path: @known.split(gap.start, gap.end) }
    }
  }

  match activity {
    :sampling => @sample(history)
    :backlog => none
  }
}

// The activity goes on with at most one gap, and prefers one that leads to a new outcome.
fn Search.queue_gaps(edit self, history: History, activity: Activity, proposal: Proposal) {
  gaps = gaps_in(history, proposal.path)
  novel = gaps.find_where(gap => {
    not @bordered.has(history.outcomes[gap.start]) or not @bordered.has(history.outcomes[gap.end])
  })

  chosen: Int? = if novel is none and not proposal.expects_change { 0 } else { novel }
  for index, gap in gaps {
    if index == chosen {
      @lanes[Int(activity)].jobs.push_front(:narrow(gap))
    } else {
      @lanes[Int(Activity.backlog)].jobs.push_back(:narrow(gap))
    }
  }
}

fn gaps_in(history: History, path: [Position]) -> List<Gap> {
  var gaps = List<Gap>()
  for index in 1..path.size {
    start = path[index - 1]
    end = path[index]
    if history.outcomes[start] != history.outcomes[end] and not are_neighbors(start, end) {
      gaps.push(Gap { start, end })
    }
  }

  gaps
}

// A sample is compared with an earlier one in its cell, if there is one. If those two differ, the
// change between them is at a cut that isn't known yet.
fn Search.sample(edit self, history: History) -> Proposal {
  position = @unprobed(history)
  cellmate = @last_sample_in_cell.put(@known.cell_of(@space, position), position)
  previous = replace(edit @last_sample, some(position))

  if cellmate is some(earlier) { return Proposal { path: [earlier, position] } }
  if previous is some(earlier) {
    return Proposal { path: [earlier, position], expects_change: true }
  }

  Proposal { path: [position] }
}

fn Search.unprobed(edit self, history: History) -> Position {
  likely = draws.likely_position(edit @rng, @space)
  if not history.outcomes.has(likely) { return likely }

  uniform = draws.uniform_position(edit @rng, @space)
  if not history.outcomes.has(uniform) { return uniform }

  // In a space that's nearly used up, drawing could go on for a long time.
  while history.outcomes.has(@sweep) {
    @sweep = @space.after(@sweep) else panic("every point has been probed")
  }

  @sweep
}
