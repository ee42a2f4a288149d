// Decides where to probe next. It only proposes: it can't call the function, and nothing that it
// believes reaches the report.
//
// Each proposal is a path. Once that has been probed, two stops in a row with different outcomes
// have a change between them, and that gap is split until its ends are neighbors.

import random { Rng }
import ./cuts { KnownCuts, are_neighbors }
import ./draws
import ./hunts { Hunts }
import ./leads { Leads }
import ./probes { History, Pair }
import ./space { Position, Space, moved }
import ./surveys { Survey }
import ./tables { Table }
import ./targets { Target }
import ./tours { Tour }

// The kinds of work take turns and share the budget, so that a function that changes everywhere in
// one region can't keep the search from the rest.
type Activity =
  // Probing at random, and narrowing in on the first change that this shows.
  | sampling
  // Trying the documented thresholds with other values of the other inputs.
  | checking
  // Taking a pair, varying another input, and finding where its boundary went.
  | following
  // Narrowing the gaps that the other activities passed over.
  | backlog
  // Looking for a threshold in the categories where it has made no difference so far.
  | hunting
  // Finding how far the outcome at each listed point extends.
  | surveying
  // Trying a threshold that has been seen in each of the other categories that it covers.
  | covering
  // Trying each row in its other categories, and then along its borders.
  | touring

const equal_sharers =
  Activity.all.filter(activity => activity is not :surveying | :covering | :touring)

type Lane { jobs: Deque<Job> = Deque(), spent: Int = 0 }

type Job = narrow(Gap, GapChoice) | carry(Carry) | seek(Seek) | visit(List<Position>)

data Gap { start: Position, end: Position }

// Tries the pair with this index again, with another input set to a new value.
data Carry { pair_index: Int, axis: Int, value: Int }

// Looks along an axis for a change that was expected just above a position, but isn't there.
// If it keeps widening, it looks further each time that it finds nothing.
data Seek { position: Position, axis: Int, distance: i128, keeps_widening: Bool }

data Proposal {
  path: List<Position>,
  gap_choice: GapChoice = :novel_or_first,
  // How to go on if the path has no change along this seek's axis.
  fallback: Seek? = none,
}

// Which gap on a path its activity narrows next. The rest are left for the backlog. A gap is novel
// if one of its ends has an outcome that no pair has yet.
type GapChoice =
  | novel_or_first
  // For a path whose changes the known cuts are likely to account for.
  | only_novel
  // For a path that leaves a listed point, whose outcome ends in the first gap.
  | first
  // For a tour, which mustn't spend its share on a wrong row before it has tried the others.
  | no_gap

// The choice among the parts of a gap that was chosen this way. The end of a listed point's outcome
// is in the first part each time, and any other narrowing may end at any pair.
table GapChoice.among_parts(self) -> GapChoice {
  :first => :first
  else   => :novel_or_first
}

internal type Search {
  space: Space,
  targets: List<Target>,
  max_shift: Size,
  next_target: Int = 0,
  rng: Rng,
  lanes: List<Lane>,
  pending: (Activity, Proposal)? = none,
  pairs_noted: Int = 0,
  known: KnownCuts,
  leads: Leads = Leads(),
  hunts: Hunts = Hunts(),
  tour: Tour,
  survey: Survey,
  // The outcomes that are on one side of some pair.
  paired_outcomes: Set<Text> = Set(),
  last_sample: Position? = none,
  last_sample_in_cell: Map<Position, Position> = Map(),
  // Every position before this one has been probed.
  sweep: Position,
}

// The promised probes must have been made.
internal fn Search.new(
  history: History,
  targets: [Target],
  published: Table,
  points: [Position],
  max_shift: Size,
  seed: Int,
) -> Search {
  proved require published.is_in(history.space)

  space = history.space

  // Two probes that differ inside a row have a change between them that it doesn't document.
  var lanes = Activity.all.map(_ => Lane {})
  for placed in published.rows {
    for gap in gaps_in(history, placed.promised_inside(space)) {
      lanes[Int(Activity.backlog)].jobs.push_back(:narrow(gap, :novel_or_first))
    }
  }

  Search {
    space,
    targets,
    max_shift,
    rng: random.new(seed),
    lanes,
    known: KnownCuts(space),
    tour: Tour(space, published),
    survey: Survey(history, points),
    sweep: space.first(),
  }
}

// Returns the positions to probe next, some of which may be known already. The last proposal must
// have been probed in full, and the space must have a point left that hasn't been.
internal fn Search.propose(edit self, history: History) -> List<Position> {
  @note_pairs(history)
  if @pending.take() is some((activity, proposal)) {
    @queue_fallback(history, activity, proposal)
    @queue_gaps(history, activity, proposal)
    for position in proposal.path { @hunts.note_probe(@targets, history, position) }
  }

  turn = @next_turn(history)
  proposal = @next_proposal(history, turn) else Proposal { path: [] }

  // A turn that probes nothing is charged too, so that sampling always gets another, and the search
  // can't stall.
  @lanes[Int(turn)].spent += max(1, Set.of(proposal.path).count(at => not history.outcomes.has(at)))
  @pending = (turn, proposal)
  proposal.path
}

fn Search.next_turn(self, history: History) -> Activity {
  probe_count = history.outcomes.size
  on_documentation = @spent_on(:covering) + @spent_on(:touring)

  // No threshold is confirmed until it's covered, so that comes first and the tour waits for it.
  // The two may have half of the probes until then, and three quarters after, since a row can be
  // confirmed before its borders have been tried.
  if @hunts.has_untried() or @has_jobs(:covering) {
    if on_documentation * 2 <= probe_count { return :covering }
  } else if not @tour.is_over() {
    if on_documentation * 4 <= probe_count * 3 { return :touring }
  }

  // The user asked about the listed points, so they get up to half of the rest.
  if (@survey.has_work(history) or @has_jobs(:surveying))
      and @spent_on(:surveying) * 2 <= probe_count - on_documentation {
    return :surveying
  }

  equal_sharers.min_by(activity => @spent_on(activity)) else panic("no activities")
}

fn Search.spent_on(self, activity: Activity) -> Int { @lanes[Int(activity)].spent }

fn Search.has_jobs(self, activity: Activity) -> Bool { not @lanes[Int(activity)].jobs.is_empty() }

fn Search.note_pairs(edit self, history: History) {
  for index in @pairs_noted..history.pairs.size {
    pair = history.pairs[index]
    @leads.add(index, pair)
    @known.add(pair.axis, pair.cut())
    @paired_outcomes.add(pair.lower.outcome)
    @paired_outcomes.add(pair.upper.outcome)
    @queue_near_misses(pair)
    @hunts.note_pair(@targets, pair, @max_shift)
  }

  @pairs_noted = history.pairs.size
}

// A change close to a threshold is either that threshold shifted, or a second one beside it. Trying
// the claimed cut with the same other inputs tells which.
fn Search.queue_near_misses(edit self, pair: Pair) {
  for target in @targets {
    if target.miss(pair, @max_shift) is not none and target.reachable_cut(@space) is some(cut) {
      sides = [cut, cut + 1].map(value => moved(pair.lower.point.position, pair.axis, value))
      @lanes[Int(Activity.checking)].jobs.push_back(:visit(sides))
    }
  }
}

fn Search.next_proposal(edit self, history: History, activity: Activity) -> Proposal? {
  if @lanes[Int(activity)].jobs.pop_front() is some(job) {
    return match job {
      :narrow(gap, gap_choice) => Proposal { path: @known.split(gap.start, gap.end), gap_choice }
      :carry(carry) => carried(history.pairs[carry.pair_index], carry)
      :seek(seek) => widened(@space, seek)
      :visit(path) => Proposal { path }
    }
  }

  match activity {
    :sampling => @sample(history)
    :checking => @check_next_target()
    :following => {
      @follow(history, try @leads.next())
      none
    }
    :backlog => none
    :hunting => {
      (index, position) = try @hunts.next(edit @rng, @targets, history)
      @try_threshold(index, position)
    }
    :surveying => Proposal {
      path: try @survey.next(history, @known, @paired_outcomes),
      gap_choice: :first,
    }
    :covering => {
      // The categories that were waiting may all have been seen since. The tour then gets the turn.
      (index, position) = @hunts.next_untried() else return @continue_tour()
      @try_threshold(index, position)
    }
    :touring => @continue_tour()
  }
}

fn Search.continue_tour(edit self) -> Proposal? {
  Proposal { path: try @tour.next(), gap_choice: :no_gap }
}

fn Search.queue_fallback(edit self, history: History, activity: Activity, proposal: Proposal) {
  seek = proposal.fallback else return
  on_line =
    proposal.path.filter(at => moved(at, seek.axis, seek.position[seek.axis]) == seek.position)
  if on_line.all(at => history.outcomes[at] == history.outcomes[seek.position]) {
    @lanes[Int(activity)].jobs.push_front(:seek(seek))
  }
}

fn Search.queue_gaps(edit self, history: History, activity: Activity, proposal: Proposal) {
  gaps = gaps_in(history, proposal.path)
  novel = gaps.find_where(gap => {
    not @paired_outcomes.has(history.outcomes[gap.start])
      or not @paired_outcomes.has(history.outcomes[gap.end])
  })

  chosen: Int? = match proposal.gap_choice {
    :novel_or_first => novel else 0
    :only_novel => novel
    :first => 0
    :no_gap => none
  }

  for index, gap in gaps {
    if index == chosen {
      @lanes[Int(activity)].jobs.push_front(:narrow(gap, proposal.gap_choice.among_parts()))
    } else {
      @lanes[Int(Activity.backlog)].jobs.push_back(:narrow(gap, :novel_or_first))
    }
  }
}

fn gaps_in(history: History, path: [Position]) -> List<Gap> {
  var gaps = List<Gap>()
  for index in 1..path.size {
    start = path[index - 1]
    end = path[index]
    if history.outcomes[start] != history.outcomes[end] and not are_neighbors(start, end) {
      gaps.push(Gap { start, end })
    }
  }

  gaps
}

// A sample is compared with an earlier one in its cell, if there is one. If those two differ, the
// change between them is at a cut that isn't known yet.
fn Search.sample(edit self, history: History) -> Proposal {
  position = @unprobed(history)
  cellmate = @last_sample_in_cell.put(@known.cell_of(@space, position), position)
  previous = replace(edit @last_sample, some(position))

  if cellmate is some(earlier) { return Proposal { path: [earlier, position] } }
  if previous is some(earlier) {
    return Proposal { path: [earlier, position], gap_choice: :only_novel }
  }

  Proposal { path: [position] }
}

fn Search.unprobed(edit self, history: History) -> Position {
  likely = draws.likely_position(edit @rng, @space)
  if not history.outcomes.has(likely) { return likely }

  uniform = draws.uniform_position(edit @rng, @space)
  if not history.outcomes.has(uniform) { return uniform }

  // In a space that's nearly used up, drawing could go on for a long time.
  while history.outcomes.has(@sweep) {
    @sweep = @space.after(@sweep) else panic("every point has been probed")
  }

  @sweep
}

// Another rule may hide a threshold where it was first tried, or it may be wrong only in some
// places. So each is tried again and again, as far to each side as it could count as shifted.
fn Search.check_next_target(edit self) -> Proposal? {
  target = try @targets.get(@next_target)
  @next_target = (@next_target + 1) % @targets.size

  position = draws.position_in(edit @rng, target.scope)
  cut = target.cut() else {
    other = draws.one_of(edit @rng, target.scope.by_axis[target.axis])
    return Proposal { path: [position, moved(position, target.axis, other)] }
  }

  Proposal { path: across(@space, position, target.axis, cut, @max_shift) }
}

// If the threshold makes no difference at the position, the next step looks for it shifted.
fn Search.try_threshold(self, index: Int, position: Position) -> Proposal {
  target = @targets[index]
  cut = target.cut() else panic("only a threshold with a value is hunted")
  path = across(@space, position, target.axis, cut, 0)
  seek = Seek { position: path[0], axis: target.axis, distance: @max_shift, keeps_widening: false }
  Proposal { path, fallback: seek }
}

// A path along an axis that stops on both sides of a cut, and at a distance beyond each. It stops
// short where the range ends.
fn across(
  space: Space,
  position: Position,
  axis: Int,
  cut: i128,
  distance: i128,
) -> List<Position> {
  range = space.range(axis)
  stops = [cut - distance, cut, cut + 1, cut + 1 + distance]
  stops.map(stop => moved(position, axis, Int(stop.clamp(range.low, range.high))))
}

// Carries a pair to every other category of each other input, and for an integer, to both ends of
// its range, a value nearby and one anywhere.
fn Search.follow(edit self, history: History, pair_index: Int) {
  pair = history.pairs[pair_index]
  for axis, input in @space.inputs {
    if axis == pair.axis { continue }

    range = input.range()
    current = pair.lower.point.position[axis]
    values: List<Int> = match input.domain {
      :categories(names) => List.filled_by(names.size, index => index)
      :integers(low, high) => {
        [low, high, draws.near(edit @rng, range, current), draws.likely(edit @rng, range)]
      }
    }

    for value in values.filter(value => value != current) {
      @lanes[Int(Activity.following)].jobs.push_back(:carry(Carry { pair_index, axis, value }))
    }
  }
}

// Goes out on one side of the boundary and back on the other, so that a change on either shows
// where the boundary turns or ends.
fn carried(pair: Pair, carry: Carry) -> Proposal {
  lower = moved(pair.lower.point.position, carry.axis, carry.value)
  upper = moved(pair.upper.point.position, carry.axis, carry.value)
  Proposal {
    path: [pair.lower.point.position, lower, upper, pair.upper.point.position],
    fallback: Seek { position: lower, axis: pair.axis, distance: 1, keeps_widening: true },
  }
}

// Probes both ways from the expected cut. A seek that keeps widening goes four times as far each
// time, until the range runs out.
fn widened(space: Space, seek: Seek) -> Proposal {
  range = space.range(seek.axis)
  cut = seek.position[seek.axis]
  is_last = not seek.keeps_widening
    or (cut - seek.distance <= range.low and cut + 1 + seek.distance >= range.high)
  Proposal {
    path: across(space, seek.position, seek.axis, cut, seek.distance),
    fallback: if is_last { none } else { Seek { ..seek, distance: seek.distance * 4 } },
  }
}
