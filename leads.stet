// The pairs whose boundaries are still to be followed, with the least familiar first.

import ./boundaries { Kind, kind_of }
import ./probes { Pair }

internal type Leads { waiting: Heap<Lead> = Heap(), kinds: Map<Kind, Familiarity> = Map() }

data Lead { rank: Int, pair_index: Int }

// For each cut where a kind of change was seen, the rank that the next pair there will get.
type Familiarity = Map<Int, Int>

internal fn Leads.new() -> Leads { Leads {} }

// A pair ranks later for each one of its kind that came before it at the same cut, and for each cut
// of that kind that was found before its own. So neither a straight boundary nor a sloping one can
// crowd out the others.
internal fn Leads.add(edit self, pair_index: Int, pair: Pair) {
  edit ranks = @kinds.get_or_insert(kind_of(pair), Map())
  rank = ranks.get(pair.cut()) else ranks.size
  ranks[pair.cut()] = rank + 1
  @waiting.push(Lead { rank, pair_index }, comes_first)
}

// Returns the index of the next pair to follow.
internal fn Leads.next(edit self) -> Int? { @waiting.pop(comes_first)?.pair_index }

fn comes_first(a: Lead, b: Lead) -> Bool { (a.rank, a.pair_index) < (b.rank, b.pair_index) }
