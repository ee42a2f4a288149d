// A threshold has to be seen in each category that it covers, so once it has a pair, that's tried
// in all of them. Where it makes no difference it may be missing, or only hidden by another input,
// as a weight band is for a parcel that's too long. A hunt tells which, by trying it in that
// category with other values of the other inputs until it shows.

import random { Rng }
import ./draws
import ./probes { History, Pair }
import ./space { Position, Space, moved }
import ./targets { Target }

// One threshold in one category.
data Hunt { target_index: Int, axis: Int, category: Int }

// A change close to the threshold ends a hunt, but it may turn out not to be a shift.
type Progress = under_way | nearly_found | found

internal type Hunts {
  // The categories that a threshold's pair is still to be tried in.
  untried: Deque<Hunt> = Deque(),
  waiting: Deque<Hunt> = Deque(),
  progress: Map<Hunt, Progress> = Map(),
  // For each threshold, the pair that last ended a hunt, or else its first. What worked there is
  // likely to work in the next category too.
  last_find: Map<Int, Position> = Map(),
}

internal fn Hunts.new() -> Hunts { Hunts {} }

// Ends the hunts for the thresholds that a pair shows, or else for those that it may be a shift of.
internal fn Hunts.note_pair(edit self, targets: [Target], pair: Pair, max_shift: Size) {
  is_stated = targets.any(target => target.states(pair))
  point = pair.lower.point
  for index, target in targets {
    shows = if is_stated { target.states(pair) } else { target.miss(pair, max_shift) is not none }

    if not shows { continue }

    if is_stated and not @last_find.has(index) {
      @last_find[index] = point.position
      @queue_categories(index, target)
    }

    for hunt in hunts_at(point.space, index, point.position) {
      earlier = @progress.put(hunt, if is_stated { :found } else { :nearly_found })
      if is_stated and earlier is some(:under_way) { @last_find[index] = point.position }
    }
  }
}

fn Hunts.queue_categories(edit self, target_index: Int, target: Target) {
  for axis, values in target.scope.by_axis {
    :categories(covered) = values else continue
    for category in covered { @untried.push_back(Hunt { target_index, axis, category }) }
  }
}

// Starts a hunt in each category of a probe, if it's beside a threshold that made no difference.
internal fn Hunts.note_probe(edit self, targets: [Target], history: History, position: Position) {
  for index, target in targets {
    if not is_blank(history, target, position) { continue }

    for hunt in hunts_at(history.space, index, position) {
      if @progress.has(hunt) { continue }
      @progress[hunt] = :under_way
      @waiting.push_front(hunt)
    }
  }
}

fn is_blank(history: History, target: Target, position: Position) -> Bool {
  cut = target.reachable_cut(history.space) else return false
  value = position[target.axis]
  if not (cut <= value <= cut + 1 and target.scope.admits(position)) { return false }

  opposite = moved(position, target.axis, if value == cut { cut + 1 } else { cut })
  history.outcomes.get(position) is some(outcome) and history.outcomes.get(opposite) == outcome
}

fn hunts_at(space: Space, target_index: Int, position: Position) -> List<Hunt> {
  var hunts = List<Hunt>()
  for axis, input in space.inputs {
    if input.is_category() {
      hunts.push(Hunt { target_index, axis, category: position[axis] })
    }
  }

  hunts
}

internal fn Hunts.has_untried(self) -> Bool { not @untried.is_empty() }

// Returns a threshold, and one of its pairs moved to a category where it hasn't been seen.
internal fn Hunts.next_untried(edit self) -> (Int, Position)? {
  while @untried.pop_front() is some(hunt) {
    if @progress.get(hunt) is some(:found) { continue }

    return (hunt.target_index, moved(@last_find[hunt.target_index], hunt.axis, hunt.category))
  }

  none
}

// Returns the next threshold to hunt, and the values for the other inputs. New hunts go first, and
// the rest take turns.
internal fn Hunts.next(
  edit self,
  edit rng: Rng,
  targets: [Target],
  history: History,
) -> (Int, Position)? {
  while @waiting.pop_front() is some(hunt) {
    if @progress[hunt] is not :under_way { continue }

    @waiting.push_back(hunt)
    if @last_find.get(hunt.target_index) is some(find) {
      likely = moved(find, hunt.axis, hunt.category)
      if not is_blank(history, targets[hunt.target_index], likely) {
        return (hunt.target_index, likely)
      }
    }

    position = draws.position_in(edit rng, targets[hunt.target_index].scope)
    return (hunt.target_index, moved(position, hunt.axis, hunt.category))
  }

  none
}
