// A threshold that makes no difference in some category may be missing there, or only hidden by
// another input, as a weight band is for a parcel that's too long. A hunt tells which, by trying it
// in that category with other values of the other inputs until it shows.

import random { Rng }
import ./draws
import ./probes { History, Pair }
import ./space { Position, Space, moved }
import ./targets { Target }

// One threshold in one category.
data Hunt { target_index: Int, axis: Int, category: Int }

type Progress = new | under_way | over

internal type Hunts {
  waiting: Deque<Hunt> = Deque(),
  progress: Map<Hunt, Progress> = Map(),
  // For each threshold, where a hunt last found it, or else where it was first seen. That's likely
  // to work in the next category too, so each hunt tries it once.
  last_find: Map<Int, Position> = Map(),
}

internal fn Hunts.new() -> Hunts { Hunts {} }

// Ends the hunts for the thresholds that a pair shows, or else for those that it may be a shift of.
internal fn Hunts.note_pair(edit self, targets: [Target], pair: Pair, max_shift: Size) {
  is_stated = targets.any(target => target.cut() is not none and target.documents(pair))
  point = pair.lower.point
  for index, target in targets {
    shows = if is_stated {
      target.documents(pair)
    } else {
      target.miss(pair, max_shift) is not none
    }

    if not shows { continue }

    if not @last_find.has(index) { @last_find[index] = point.position }
    for hunt in hunts_at(point.space, index, point.position) {
      if @progress.put(hunt, :over) is some(:under_way) { @last_find[index] = point.position }
    }
  }
}

// Starts a hunt in each category of a probe, if it's beside a threshold that made no difference.
internal fn Hunts.note_probe(edit self, targets: [Target], history: History, position: Position) {
  for index, target in targets {
    if not is_blank(history, target, position) { continue }

    for hunt in hunts_at(history.space, index, position) {
      if @progress.has(hunt) { continue }
      @progress[hunt] = :new
      @waiting.push_front(hunt)
    }
  }
}

fn is_blank(history: History, target: Target, position: Position) -> Bool {
  cut = target.reachable_cut(history.space) else return false
  value = position[target.axis]
  if not (cut <= value <= cut + 1 and target.admits(position)) { return false }

  opposite = moved(position, target.axis, if value == cut { cut + 1 } else { cut })
  history.outcomes.get(opposite) == history.outcomes[position]
}

fn hunts_at(space: Space, target_index: Int, position: Position) -> List<Hunt> {
  var hunts = List<Hunt>()
  for axis, input in space.inputs {
    if input.is_category() {
      hunts.push(Hunt { target_index, axis, category: position[axis] })
    }
  }

  hunts
}

// Returns the next threshold to try, and the values for the other inputs. New hunts go first, and
// the rest take turns.
internal fn Hunts.next(edit self, edit rng: Rng, targets: [Target]) -> (Int, Position)? {
  while @waiting.pop_front() is some(hunt) {
    if @progress[hunt] is :over { continue }

    @waiting.push_back(hunt)
    position = if @progress[hunt] is :new and @last_find.get(hunt.target_index) is some(find) {
      @progress[hunt] = :under_way
      copy find
    } else {
      targets[hunt.target_index].scope.map(values => draws.one_of(edit rng, values))
    }

    return (hunt.target_index, moved(position, hunt.axis, hunt.category))
  }

  none
}
