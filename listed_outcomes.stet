// A listed point is one that the user asked about, so what it gave gets no benefit of the doubt.
// Either a row states that outcome, or a pair has it, and the documentation must mention that pair.

import ./probes { History, Pair, Probe }
import ./space { Position }
import ./tables { Table }

internal spec fn are_accounted_for(
  points: [Position],
  history: History,
  pairs: [Pair],
  published: Table,
) -> Bool {
  every point in points {
    if history.outcomes.get(point) is some(outcome) {
      is_known(outcome, pairs, published) or every _, other in history.outcomes { other == outcome }
    }
  }
}

spec fn is_known(outcome: Str, pairs: [Pair], published: Table) -> Bool {
  (any row in published.source() { row.outcome == outcome })
    or any pair in pairs { pair.has_outcome(outcome) }
}

// The listed points whose outcomes nothing accounts for. They must have been probed.
internal fn unchecked(
  points: [Position],
  history: History,
  pairs: [Pair],
  published: Table,
) -> List<Probe> {
  claim if result.is_empty() { are_accounted_for(points, history, pairs, published) }
  claim every probe in result { history.has(probe) }

  first = points.first() else return []
  first_outcome = history.outcomes[first]
  if history.outcomes.all((_, outcome) => outcome == first_outcome) { return [] }

  var known = Set.of(published.rows.map(placed => placed.row.outcome))
  for pair in pairs {
    invariant every outcome in known { is_known(outcome, pairs, published) }

    known.add(pair.lower.outcome)
    known.add(pair.upper.outcome)
  }

  unknown = Set.of(points.filter(point => not known.has(history.outcomes[point])))
  unknown.keys().map(point => history.probe_at(point))
}
