// Compares the pairs that were found with the thresholds that are documented.

import ./boundaries { Boundary }
import ./categories { Category }
import ./coverage { vanished, was_seen }
import ./probes { History, Pair, are_among }
import ./promises { is_in_scope, tells_apart }
import ./regions { Unlocated }
import ./shifts { Shift, are_drawn_from }
import ./space { Input, Space }
import ./tables { Table }
import ./targets { Target }
import ./thresholds { Threshold }

// What became of one documented threshold.
pub data Check {
  threshold: Threshold,
  verdict: Verdict,
  // The pairs that lie just where the threshold says.
  pairs: List<Pair>,
}

internal spec fn Check.is_drawn_from(self, pairs: [Pair]) -> Bool {
  are_among(@pairs, pairs) and if @verdict is :shifted(shifts) { are_drawn_from(shifts, pairs) }
}

// Whether a check has just those of some pairs that its threshold mentions, and is only confirmed
// if there are any.
internal spec fn Check.has_its_pairs(self, inputs: [Input], pairs: [Pair]) -> Bool {
  @pairs == pairs.filter(pair => pair.is_mentioned_by(inputs, @threshold))
    and if @verdict is :confirmed { not @pairs.is_empty() }
}

// Whether a threshold with a value is only confirmed if it was seen in all of its categories, and
// only confirmed or unchecked if it vanished for none of them.
internal spec fn Check.overlooks_no_category(self, history: History) -> Bool {
  if @verdict is :confirmed | :unchecked_for(_) and @threshold.rule is not :any_change {
    every axis, input in history.space.inputs {
      every category: Int {
        if input.domain is :categories(_) and is_in_scope(@threshold.conditions, input, category) {
          not vanished(history, @pairs, axis, category)
            and if @verdict is :confirmed { was_seen(@pairs, axis, category) }
        }
      }
    }
  }
}

pub type Verdict =
  | confirmed
  // For some values of the other inputs at least, the change is nearby and not where it's claimed.
  | shifted(List<Shift>)
  // It was seen, but never for these categories, though it claims to cover them.
  | missing_for(List<Category>)
  // It was seen, but not in these categories that it covers, and no pair of it was tried there.
  | unchecked_for(List<Category>)
  | never_observed
  // One of its sides is outside the input's range, so it couldn't have been seen.
  | out_of_range

internal data Comparison {
  checks: List<Check>,
  undocumented: List<Boundary>,
  unlocated: Unlocated?,
}

internal spec fn Comparison.finds_no_fault(self) -> Bool {
  @undocumented.is_empty()
    and @unlocated is none
    and every check in @checks { check.verdict is :confirmed }
}

// Whether each pair is mentioned by a threshold or the table, and each threshold mentions a pair.
internal spec fn match_up(
  space: Space,
  pairs: [Pair],
  targets: [Target],
  published: Table,
) -> Bool {
  (every pair in pairs {
    tells_apart(
      space.inputs,
      published.source(),
      pair.lower.point.position,
      pair.upper.point.position,
    ) or any target in targets { pair.is_mentioned_by(space.inputs, target.threshold) }
  })
    and every target in targets {
      any pair in pairs { pair.is_mentioned_by(space.inputs, target.threshold) }
    }
}

// The pairs are the history's, in order of input and value.
internal fn compare(
  history: History,
  pairs: [Pair],
  targets: [Target],
  published: Table,
  max_shift: Size,
) -> Comparison {
  proved require every target in targets { target.is_in(history.space) }
  proved require published.is_in(history.space)
  proved require every pair in pairs { history.has(pair.lower) }
  claim if result.finds_no_fault() { match_up(history.space, pairs, targets, published) }
  claim if result.finds_no_fault() { regions.are_uniform(history, targets, published) }
  claim result.checks.size == targets.size and every index, check in result.checks {
    check.threshold == targets[index].threshold
      and check.has_its_pairs(history.space.inputs, pairs)
      and check.overlooks_no_category(history)
  }

  claim every check in result.checks { check.is_drawn_from(pairs) }
  claim every boundary in result.undocumented { are_among(boundary.pairs, pairs) }
  claim if result.unlocated is some(change) { change.is_in(history) }

  sloping = boundaries.slopes_among(pairs, targets)
  found = shifts.find(history, pairs, sloping, targets, max_shift)
  undocumented = found.others.filter(pair => {
    not targets.any(target => target.documents(pair)) and not published.documents(pair)
  })

  // An undocumented pair or a shift splits a region, so probes on its two sides are bound to
  // differ.
  is_any_split = not undocumented.is_empty() or found.others.size < pairs.size
  Comparison {
    checks: List.filled_by(targets.size, index => {
      check(history, pairs, targets[index], found.by_target[index])
    }),
    undocumented: boundaries.group(undocumented, sloping),
    unlocated: if is_any_split {
      none
    } else {
      regions.find_unlocated(history, targets, published)
    },
  }
}

fn check(history: History, pairs: [Pair], target: Target, its_shifts: [Shift]) -> Check {
  proved require target.is_in(history.space) and every pair in pairs { history.has(pair.lower) }
  claim result.threshold == target.threshold and result.has_its_pairs(history.space.inputs, pairs)
  claim result.overlooks_no_category(history)
  claim if result.verdict is :confirmed { its_shifts.is_empty() }
  claim if are_drawn_from(its_shifts, pairs) { result.is_drawn_from(pairs) }

  seen = pairs.filter(pair => target.documents(pair))
  Check {
    threshold: target.threshold,
    verdict: verdict(history, seen, target, its_shifts),
    pairs: seen,
  }
}

fn verdict(history: History, seen: [Pair], target: Target, its_shifts: [Shift]) -> Verdict {
  proved require target.is_in(history.space)
  proved require every pair in seen { history.has(pair.lower) and target.documents(pair) }
  claim if result is :confirmed { its_shifts.is_empty() and not seen.is_empty() }
  claim if result is :confirmed | :unchecked_for(_) and target.threshold.rule is not :any_change {
    coverage.is_missing_for_none(history, seen, target)
  }

  claim if result is :confirmed and target.threshold.rule is not :any_change {
    coverage.is_seen_throughout(history.space, seen, target)
  }

  claim if result is :shifted(shifts) { identical(shifts[..], its_shifts) }

  if not its_shifts.is_empty() { return :shifted(copy its_shifts) }
  if target.cut() is none {
    return if seen.is_empty() { :never_observed } else { :confirmed }
  }

  cut = target.reachable_cut(history.space) else return :out_of_range
  if seen.is_empty() { return :never_observed }

  missing = coverage.missing_categories(history, seen, target, cut)
  if not missing.is_empty() { return :missing_for(missing) }

  unseen = coverage.unseen_categories(history.space, seen, target)
  if unseen.is_empty() { :confirmed } else { :unchecked_for(unseen) }
}
