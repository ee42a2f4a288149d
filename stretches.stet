// As another input moves, a slope goes from cut to cut, and stays at each for a stretch. It runs
// straight where one stretch is far longer than the next ones, whatever its gradient.

import ./probes { Pair }
import ./space { moved }
import ./targets { Target }

// The other input goes from first to last. A stretch is stated if it's at a threshold's value.
data Stretch { cut: Int, first: Int, last: Int, is_stated: Bool }

// A stretch is straight if it lasts as long as it takes to get this many stretches further. Two
// would be too few for the tip of a wedge, which may be twice as long as the others.
const stretches_outlasted = 3

// The pairs are those of one slope with the same categories, in order of value.
internal fn straight_cuts(pairs: [Pair], targets: [Target]) -> Set<Int> {
  axis = pairs[0].axis
  var cuts = Set<Int>()
  for along, input in pairs[0].lower.point.space.inputs {
    if along == axis or input.is_category() { continue }

    planes = pairs.group_by(pair => moved(moved(pair.lower.point.position, axis, 0), along, 0))
    for _, plane in planes {
      stretches = stretches_of(plane, along, targets)
      for index, stretch in stretches {
        if stretch.first == stretch.last { continue }

        sides = [-1, 1].filter_map(step => outlasts(stretches, index, step))
        if sides.has(true) and not sides.has(false) { cuts.add(stretch.cut) }
      }
    }
  }

  cuts
}

fn stretches_of(plane: [Pair], along: Int, targets: [Target]) -> List<Stretch> {
  var stretches = List<Stretch>()
  for pair in plane.sorted_by(pair => pair.lower.point.position[along]) {
    value = pair.lower.point.position[along]
    if edit stretches.last() is some(latest) and latest.cut == pair.cut() {
      latest.last = value
    } else {
      is_stated = targets.any(target => target.states(pair))
      stretches.push(Stretch { cut: pair.cut(), first: value, last: value, is_stated })
    }
  }

  stretches
}

// Compares a stretch with the slope on one side of it. That starts once the boundary has left both
// its cut and the thresholds, and the answer is none if it never does.
fn outlasts(stretches: [Stretch], index: Int, step: Int) -> Bool? {
  own = stretches[index]
  var start = index
  loop {
    next = try stretches.get(start + step)
    if not next.is_stated and next.cut != own.cut { break }
    start += step
  }

  far = stretches.get(start + step * stretches_outlasted) else return false
  (lower, upper) = if step > 0 { (stretches[start], far) } else { (far, stretches[start]) }
  i128(upper.first) - lower.last <= i128(own.last) - own.first
}
