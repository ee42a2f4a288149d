// Decides which changes are a documented threshold in the wrong place.

import ./boundaries { Kind, Slope, kind_of, slope_of }
import ./probes { History, Pair, are_among }
import ./space { Position, moved }
import ./stretches
import ./targets { Target }

// The pairs that lie some steps above a threshold, or below it if that number is negative.
pub data Shift { steps: Int, pairs: List<Pair> }

internal spec fn are_drawn_from(shifts: [Shift], pairs: [Pair]) -> Bool {
  every shift in shifts { are_among(shift.pairs, pairs) }
}

internal data Shifts {
  // For each target, its shifts in ascending order.
  by_target: List<List<Shift>>,
  // The pairs that aren't part of any shift, in their original order.
  others: List<Pair>,
}

data Blame { target_index: Int, steps: Int }

// The pairs must be in order of input and value.
internal fn find(
  history: History,
  pairs: [Pair],
  sloping: Set<Kind>,
  targets: [Target],
  max_shift: Size,
) -> Shifts {
  claim result.by_target.size == targets.size
  claim are_among(result.others, pairs)
  claim result.others.size <= pairs.size
  claim if result.others.size == pairs.size {
    identical(result.others[..], pairs)
  } else {
    any shifts in result.by_target { not shifts.is_empty() }
  }

  claim every shifts in result.by_target { are_drawn_from(shifts, pairs) }

  slopes = Slopes(pairs, sloping, targets, max_shift)
  blames = pairs.map(pair => {
    blame = try nearest_miss(history, pair, targets, max_shift)
    if slopes.passes_by(pair, blame.target_index) { none } else { some(blame) }
  })

  // The budget may have run out before a threshold was tried beside every pair. One pair where it
  // was tried speaks for the others at the same cut.
  var established = Set<Blame>()
  for index, pair in pairs {
    if blames[index] is some(blame)
        and trial(history, pair, targets[blame.target_index]) is :absent {
      established.add(blame)
    }
  }

  var shifted = Map<Blame, List<Pair>>(), others = List<Pair>()
  for index, pair in pairs {
    invariant are_among(others, pairs) and every _, members in shifted { are_among(members, pairs) }
    invariant if shifted.is_empty() {
      identical(others[..], pairs[..index])
    } else {
      others.size < index
    }

    if blames[index] is some(blame) and established.has(blame) {
      shifted.get_or_insert(blame, []).push(pair)
    } else {
      others.push(pair)
    }
  }

  var by_target = targets.map(_ => List<Shift>())
  for blame, members in shifted {
    invariant _rest.size() == shifted.size or any shifts in by_target { not shifts.is_empty() }

    by_target[blame.target_index].push(Shift { steps: blame.steps, pairs: members })
  }

  Shifts { by_target, others }
}

// The nearest threshold that a pair could stand for, or the first of several that are as near.
fn nearest_miss(history: History, pair: Pair, targets: [Target], max_shift: Size) -> Blame? {
  var candidates = List<Blame>()
  for target_index, target in targets {
    if target.states(pair) { return none }
    if target.miss(pair, max_shift) is some(steps)
        and trial(history, pair, target) is not :present {
      candidates.push(Blame { target_index, steps })
    }
  }

  candidates.min_by(blame => blame.steps.abs())
}

type Trial = present | absent | untried

// Whether the answer changes where a threshold says, with the other inputs as they are in a pair.
fn trial(history: History, pair: Pair, target: Target) -> Trial {
  cut = target.reachable_cut(history.space) else return :absent
  position = pair.lower.point.position
  lower = history.outcomes.get(moved(position, pair.axis, cut)) else return :untried
  upper = history.outcomes.get(moved(position, pair.axis, cut + 1)) else return :untried
  if lower == upper { :absent } else { :present }
}

// Counts the pairs of each sloping kind, with each choice of categories by itself.
type Slopes {
  at_cut: Map<(Slope, Int), Int> = Map(),
  near_target: Map<(Slope, Int), Int> = Map(),
  // The cuts where a slope runs straight, if it comes near any target.
  straight_at: Set<(Slope, Int)> = Set(),
}

fn Slopes.new(pairs: [Pair], sloping: Set<Kind>, targets: [Target], max_shift: Size) -> Slopes {
  var slopes = Slopes {}, suspects = Set<Slope>()
  for pair in pairs {
    if not sloping.has(kind_of(pair)) { continue }

    slope = slope_of(pair)
    slopes.at_cut.increment((slope, pair.cut()))
    for index, target in targets {
      if target.axis == pair.axis
          and target.cut() is some(cut)
          and (pair.cut() - cut).abs() <= max_shift {
        slopes.near_target.increment((slope, index))
        suspects.add(slope)
      }
    }
  }

  if suspects.is_empty() { return slopes }

  members = pairs.filter(pair => suspects.has(slope_of(pair)))
  for slope, its_pairs in members.group_by(slope_of) {
    for cut in stretches.straight_cuts(its_pairs, targets) { slopes.straight_at.add((slope, cut)) }
  }

  slopes
}

// A sloping boundary comes close to any threshold that it crosses, and that isn't a shift. But it
// may also run straight for a while. Its shape may show that, and so may a sample that's too thin
// to have a shape, if most of its pairs near the threshold share a cut.
fn Slopes.passes_by(self, pair: Pair, target_index: Int) -> Bool {
  slope = slope_of(pair)
  here = @at_cut.get((slope, pair.cut())) else return false
  here * 2 <= @near_target[(slope, target_index)] and not @straight_at.has((slope, pair.cut()))
}
