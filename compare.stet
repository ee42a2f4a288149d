// Compares the pairs that were found with the thresholds that are documented.

import ./boundaries { Boundary }
import ./probes { History, Pair, are_among }
import ./regions { Unlocated }
import ./shifts { Shift, are_drawn_from }
import ./space { Space, moved }
import ./targets { Target }
import ./thresholds { Threshold }

// What became of one documented threshold.
pub data Check {
  threshold: Threshold,
  verdict: Verdict,
  // The pairs that lie just where the threshold says.
  pairs: List<Pair>,
}

internal spec fn Check.is_drawn_from(self, pairs: [Pair]) -> Bool {
  are_among(@pairs, pairs) and if @verdict is :shifted(shifts) { are_drawn_from(shifts, pairs) }
}

pub type Verdict =
  | confirmed
  // For some values of the other inputs at least, the change is nearby and not where it's claimed.
  | shifted(List<Shift>)
  // It was seen, but never for these categories, though it claims to cover them.
  | missing_for(List<Category>)
  | never_observed
  // One of its sides is outside the input's range, so it couldn't have been seen.
  | out_of_range

pub data Category { input: Text, name: Text }

internal data Comparison {
  checks: List<Check>,
  undocumented: List<Boundary>,
  unlocated: Unlocated?,
}

internal spec fn Comparison.finds_no_fault(self) -> Bool {
  @undocumented.is_empty()
    and @unlocated is none
    and every check in @checks { check.verdict is :confirmed }
}

// Whether each pair is mentioned by a threshold, and each threshold mentions a pair.
internal spec fn match_up(space: Space, pairs: [Pair], targets: [Target]) -> Bool {
  (every pair in pairs {
    any target in targets { pair.is_mentioned_by(space.inputs, target.threshold) }
  })
    and every target in targets {
      any pair in pairs { pair.is_mentioned_by(space.inputs, target.threshold) }
    }
}

// The pairs are the history's, in order of input and value.
internal fn compare(
  history: History,
  pairs: [Pair],
  targets: [Target],
  max_shift: Size,
) -> Comparison {
  proved require every target in targets { target.is_in(history.space) }
  proved require every pair in pairs { history.has(pair.lower) }
  claim if result.finds_no_fault() { match_up(history.space, pairs, targets) }
  claim if result.finds_no_fault() { regions.are_uniform(history, targets) }
  claim every check in result.checks { check.is_drawn_from(pairs) }
  claim every boundary in result.undocumented { are_among(boundary.pairs, pairs) }
  claim if result.unlocated is some(change) { change.is_in(history) }

  found = shifts.find(history, pairs, targets, max_shift)
  strays = found.others.filter(pair => not targets.any(target => target.documents(pair)))

  // A stray pair or a shift splits a region, and probes on either side of it are bound to differ.
  is_any_split = not strays.is_empty() or found.others.size < pairs.size
  Comparison {
    checks: List.filled_by(targets.size, index => {
      check(history, pairs, targets[index], found.by_target[index])
    }),
    undocumented: boundaries.group(strays),
    unlocated: if is_any_split { none } else { regions.find_unlocated(history, targets) },
  }
}

fn check(history: History, pairs: [Pair], target: Target, its_shifts: [Shift]) -> Check {
  proved require target.is_in(history.space) and every pair in pairs { history.has(pair.lower) }
  claim if result.verdict is :confirmed {
    its_shifts.is_empty()
      and any pair in pairs { pair.is_mentioned_by(history.space.inputs, target.threshold) }
  }

  claim if are_drawn_from(its_shifts, pairs) { result.is_drawn_from(pairs) }

  seen = pairs.filter(pair => target.documents(pair))
  Check {
    threshold: target.threshold,
    verdict: verdict(history, seen, target, its_shifts),
    pairs: seen,
  }
}

fn verdict(history: History, seen: [Pair], target: Target, its_shifts: [Shift]) -> Verdict {
  claim if result is :confirmed { its_shifts.is_empty() and not seen.is_empty() }
  claim if result is :shifted(shifts) { identical(shifts[..], its_shifts) }

  if not its_shifts.is_empty() { return :shifted(copy its_shifts) }
  if target.cut() is none {
    return if seen.is_empty() { :never_observed } else { :confirmed }
  }

  if target.reachable_cut(history.space) is none { return :out_of_range }
  if seen.is_empty() { return :never_observed }

  missing = missing_categories(history, seen, target)
  if missing.is_empty() { :confirmed } else { :missing_for(missing) }
}

// A category only counts if a pair was carried to it and vanished. Where it was merely sampled, the
// value of some other input may be what hid the threshold.
fn missing_categories(history: History, seen: [Pair], target: Target) -> List<Category> {
  var missing = List<Category>()
  for axis, input in history.space.inputs {
    :categories(names) = input.domain else continue
    present = Set.of(seen.map(pair => pair.lower.point.position[axis]))
    for index, name in names {
      if target.scope[axis].has(index)
          and not present.has(index)
          and seen.any(pair => was_carried(history, pair, axis, index)) {
        missing.push(Category { input: input.name, name })
      }
    }
  }

  missing
}

fn was_carried(history: History, pair: Pair, axis: Int, value: Int) -> Bool {
  history.outcomes.has(moved(pair.lower.point.position, axis, value))
    and history.outcomes.has(moved(pair.upper.point.position, axis, value))
}
