// What the function answered, and the neighboring pairs among those answers.

import ./promises { is_one_step, is_within, mentions }
import ./space { Input, Point, Position, Space, moved }
import ./thresholds { Threshold }

// One call of the function.
pub data Probe { point: Point, outcome: Text }

Probe is Shown {
  fn text(self) -> Text { "({@point}) gives {@outcome}" }
}

// Two probes with different outcomes. The upper is one step above the lower in one input.
pub type Pair { pub readonly lower: Probe, pub readonly upper: Probe, internal readonly axis: Int }
  claim is_one_step(@lower.point.position, @upper.point.position, @axis)
  claim identical(@lower.point.space, @upper.point.space)
  claim @lower.outcome != @upper.outcome

Pair is Equal

Pair is Shown {
  fn text(self) -> Text { "{@lower}, but {@upper}" }
}

// The name of the input that differs.
pub fn Pair.input(self) -> Text { @lower.point.space.inputs[@axis].name }

// A cut is the place between two neighboring values of an input, and is named by the lower one.
internal fn Pair.cut(self) -> Int { @lower.point.position[@axis] }

internal spec fn Pair.is_mentioned_by(self, inputs: [Input], threshold: Threshold) -> Bool {
  mentions(inputs, threshold, @lower.point.position, @upper.point.position, @axis)
}

internal spec fn Pair.has_outcome(self, outcome: Str) -> Bool {
  @lower.outcome == outcome or @upper.outcome == outcome
}

internal spec fn are_among(some_pairs: [Pair], all_pairs: [Pair]) -> Bool {
  every pair in some_pairs { all_pairs.has(pair) }
}

internal spec fn are_paired(pairs: [Pair], lower: [Int], upper: [Int]) -> Bool {
  any pair in pairs {
    pair.lower.point.position == lower and pair.upper.point.position == upper
  }
}

// Every answer so far. A pair is noticed as soon as both of its points have been probed, whatever
// the search meant them for.
internal type History {
  internal readonly space: Space,
  internal readonly outcomes: Map<Position, Text> = Map(),
  internal readonly pairs: List<Pair> = [],
}
  claim every pair in @pairs { @has(pair.lower) and @has(pair.upper) }
  claim every position, _ in @outcomes { is_within(@space.inputs, position) }
  claim @has_every_change_in(@pairs)

// Whether some pairs include every two neighbors that have different outcomes.
internal spec fn History.has_every_change_in(self, pairs: [Pair]) -> Bool {
  every lower, below in @outcomes {
    every upper, above in @outcomes {
      every axis: Int {
        if is_one_step(lower, upper, axis) and below != above { are_paired(pairs, lower, upper) }
      }
    }
  }
}

// Whether a probe is one of the answers.
internal spec fn History.has(self, probe: Probe) -> Bool {
  identical(probe.point.space, @space) and @outcomes.get(probe.point.position) == probe.outcome
}

internal fn History.new(take space: Space) -> History { History { space } }

internal fn History.probe_at(self, position: Position) -> Probe {
  Probe { point: Point(@space, position), outcome: @outcomes[position] }
}

internal fn History.record(edit self, probe: Probe) {
  require not @outcomes.has(probe.point.position)
  proved require identical(probe.point.space, @space)

  claim @outcomes.size == old @outcomes.size + 1 and identical(@space, old @space)
  claim @outcomes.get(probe.point.position) == probe.outcome
  claim every other: Position {
    other == probe.point.position or @outcomes.get(other) == (old @outcomes).get(other)
  }

  found = @pairs_with(probe)
  @outcomes[probe.point.position] = probe.outcome
  @pairs.append(found)
}

// The pairs that a new probe makes with the earlier ones.
fn History.pairs_with(self, probe: Probe) -> List<Pair> {
  spec here = probe.point.position

  proved require identical(probe.point.space, @space)
  claim every pair in result {
    (pair.lower == probe and @has(pair.upper)) or (@has(pair.lower) and pair.upper == probe)
  }

  claim every axis in 0..here.size { @are_paired_along(axis, probe, result) }

  var found = List<Pair>()
  for axis, value in probe.point.position {
    invariant every pair in found {
      (pair.lower == probe and @has(pair.upper)) or (@has(pair.lower) and pair.upper == probe)
    }

    invariant every earlier in 0..axis { @are_paired_along(earlier, probe, found) }

    range = @space.range(axis)
    if value > range.low and @differing(probe, axis, value - 1) is some(lower) {
      found.push(Pair { lower, upper: probe, axis })
    }

    if value < range.high and @differing(probe, axis, value + 1) is some(upper) {
      found.push(Pair { lower: probe, upper, axis })
    }
  }

  found
}

// Whether some pairs join a probe to each neighbor on this axis that has another outcome.
spec fn History.are_paired_along(self, axis: Int, probe: Probe, pairs: [Pair]) -> Bool {
  here = probe.point.position
  every other, outcome in @outcomes {
    if outcome != probe.outcome {
      (if is_one_step(other, here, axis) { are_paired(pairs, other, here) })
        and if is_one_step(here, other, axis) { are_paired(pairs, here, other) }
    }
  }
}

// Returns the earlier probe that has this value on this axis, is otherwise at the same point, and
// has another outcome.
fn History.differing(self, probe: Probe, axis: Int, value: Int) -> Probe? {
  position = moved(probe.point.position, axis, value)
  outcome = try @outcomes.get(position)
  if outcome == probe.outcome { none } else { Probe { point: Point(@space, position), outcome } }
}
