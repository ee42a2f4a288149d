// Groups pairs, so that a report has a line for each boundary and not for each pair.

import ./probes { Pair, are_among }
import ./targets { Target }

// Pairs that vary the same input, in order of its value. Either they all lie at the same value, or
// they separate the same two outcomes at many values, as a limit on a sum of inputs does.
pub type Boundary { pub readonly pairs: List<Pair> } where pairs.size > 0

pub fn Boundary.input(self) -> Text { @pairs[0].input() }

// How many values of the input the boundary was seen at.
pub fn Boundary.place_count(self) -> Int { Set.of(@pairs.map(pair => pair.cut())).size }

// An input, and the outcomes below and above a change in it.
internal type Kind = (Int, Text, Text)

internal fn kind_of(pair: Pair) -> Kind { (pair.axis, pair.lower.outcome, pair.upper.outcome) }

// A kind of change, and the values of the categorical inputs. Pairs only lie on the same slope if
// they share both.
internal type Slope = (Kind, List<Int>)

internal fn slope_of(pair: Pair) -> Slope {
  point = pair.lower.point
  var categories = List<Int>()
  for axis, input in point.space.inputs {
    if input.is_category() { categories.push(point.position[axis]) }
  }

  (kind_of(pair), categories)
}

// Up to this many changes of one kind are taken for separate thresholds.
const most_separate_cuts = 5

// The kinds of change that were seen at many values. Each category is counted by itself, since it's
// common for each to have a threshold of its own.
fn scattered_kinds(pairs: [Pair]) -> Set<Kind> {
  var cuts = Map<Slope, Set<Int>>()
  for pair in pairs { cuts.get_or_insert(slope_of(pair), Set()).add(pair.cut()) }

  var scattered = Set<Kind>()
  for (kind, _), seen in cuts {
    if seen.size > most_separate_cuts { scattered.add(kind) }
  }

  scattered
}

// A row of straight bands also has one kind of change at many values. But a slope is moved by other
// inputs, so its two outcomes meet at many values of those too.
internal fn slopes_among(pairs: [Pair], targets: [Target]) -> Set<Kind> {
  var cuts_by_axis = Map<(Text, Text), Map<Int, Set<Int>>>()
  for pair in pairs {
    if pair.lower.point.space.inputs[pair.axis].is_category() { continue }
    if targets.any(target => target.states(pair)) { continue }

    edit cuts = cuts_by_axis.get_or_insert(unordered(pair.lower.outcome, pair.upper.outcome), Map())
    cuts.get_or_insert(pair.axis, Set()).add(pair.cut())
  }

  var sloping = scattered_kinds(pairs)
  sloping.retain(((axis, below, above)) => {
    var parts = 1
    for other_axis, cuts in cuts_by_axis.get(unordered(below, above)) else Map() {
      if other_axis != axis { parts *= cuts.size + 1 }
      if parts > most_separate_cuts { return true }
    }

    false
  })

  sloping
}

fn unordered(a: Str, b: Str) -> (Text, Text) {
  if a < b { (a, b) } else { (b, a) }
}

type Grouping = straight(Int, Int) | sloping(Kind)

// The pairs must be in order of input and value. If they only have a few values of a slope, as when
// the rest of it is documented, those are kept apart.
internal fn group(pairs: [Pair], sloping: Set<Kind>) -> List<Boundary> {
  claim result.is_empty() == pairs.is_empty()
  claim every boundary in result { are_among(boundary.pairs, pairs) }

  scattered = scattered_kinds(pairs)
  groups = pairs.group_by(pair => {
    kind = kind_of(pair)
    if sloping.has(kind) and scattered.has(kind) {
      Grouping.sloping(kind)
    } else {
      Grouping.straight(pair.axis, pair.cut())
    }
  })

  groups.map((_, members) => Boundary { pairs: members })
}
