// Groups pairs, so that a report has a line for each boundary and not for each pair.

import ./probes { Pair, are_among }
import ./space { Position }

// Pairs that vary the same input, in order of its value. Either they all lie at the same value, or
// they separate the same two outcomes at many values, as a limit on a sum of inputs does.
pub type Boundary { pub readonly pairs: List<Pair> } where pairs.size > 0

pub fn Boundary.input(self) -> Text { @pairs[0].input() }

// How many values of the input the boundary was seen at.
pub fn Boundary.place_count(self) -> Int { Set.of(@pairs.map(pair => pair.cut())).size }

// An input, and the outcomes below and above a change in it.
internal type Kind = (Int, Text, Text)

internal fn kind_of(pair: Pair) -> Kind { (pair.axis, pair.lower.outcome, pair.upper.outcome) }

// The values of a pair's categorical inputs.
internal fn categories_of(pair: Pair) -> Position {
  point = pair.lower.point
  var values = List<Int>()
  for axis, input in point.space.inputs {
    if input.is_category() { values.push(point.position[axis]) }
  }

  values
}

// Up to this many changes of one kind are taken for separate thresholds.
internal const most_separate_cuts = 5

// The kinds of change that were seen at many values. Each category is counted by itself, since it's
// common for each to have a threshold of its own.
internal fn sloping_kinds(pairs: [Pair]) -> Set<Kind> {
  var cuts = Map<(Kind, Position), Set<Int>>()
  for pair in pairs {
    cuts.get_or_insert((kind_of(pair), categories_of(pair)), Set()).add(pair.cut())
  }

  var sloping = Set<Kind>()
  for (kind, _), seen in cuts {
    if seen.size > most_separate_cuts { sloping.add(kind) }
  }

  sloping
}

type Grouping = straight(Int, Int) | sloping(Kind)

// The pairs must be in order of input and value.
internal fn group(pairs: [Pair]) -> List<Boundary> {
  claim result.is_empty() == pairs.is_empty()
  claim every boundary in result { are_among(boundary.pairs, pairs) }

  sloping = sloping_kinds(pairs)
  groups = pairs.group_by(pair => {
    kind = kind_of(pair)
    if sloping.has(kind) {
      Grouping.sloping(kind)
    } else {
      Grouping.straight(pair.axis, pair.cut())
    }
  })

  groups.map((_, members) => Boundary { pairs: members })
}
