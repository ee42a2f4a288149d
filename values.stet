// Some of the values of one input.

import ./conditions { Condition, Flaw }
import ./promises { has_no_repeat, is_allowed, permits }
import ./space { Input, Range }

// Categories are in the order that the last condition named them, or else in declared order. That
// decides which is typical, and so which is probed first.
internal type Values = integers(Range) | categories(Set<Int>)

internal fn Values.of_input(input: Input) -> Values {
  claim every value: Int { result.has(value) == is_allowed(input, value) }
  claim result.suits(input)

  match input.domain {
    :integers(_, _) => :integers(input.range())
    :categories(names) => :categories(Set.of(List.filled_by(names.size, index => index)))
  }
}

internal spec fn Values.suits(self, input: Input) -> Bool {
  (self is :categories(_)) == input.is_category()
}

internal fn Values.limit(edit self, input: Input, condition: Condition) fails Flaw {
  proved require condition.input() == input.name
  proved require if input.domain is :categories(names) { has_no_repeat(names) }
  claim if (old self).suits(input) { @suits(input) }
  claim if succeeds {
    every value: Int {
      @has(value) == ((old self).has(value) and permits(condition, input, value))
    }
  }

  match condition {
    :between(_, low, high) => {
      :integers(range) = self else fail :not_an_integer(input.name)
      self = :integers(range.intersection(Range { low, high }))
    }
    :among(_, wanted) => {
      :categories(names) = input.domain else fail :not_a_category(input.name)
      index_of = indexes_of(names)
      indexes = wanted.map(name => index_of.get(name) else fail Flaw.unknown_category(name))
      self = :categories(Set.of(indexes.filter(index => @has(index))))
    }
  }
}

fn indexes_of(names: [Text]) -> Map<Text, Int> {
  proved require has_no_repeat(names)
  claim every name: Text { result.get(name) == names.find(name) }

  var indexes = Map<Text, Int>()
  for index, name in names { indexes[name] = index }

  indexes
}

internal fn Values.is_empty(self) -> Bool {
  match self {
    :integers(range) => range.is_empty()
    :categories(indexes) => indexes.is_empty()
  }
}

internal fn Values.has(self, value: Int) -> Bool {
  match self {
    :integers(range) => range.has(value)
    :categories(indexes) => indexes.has(value)
  }
}

// Both have to be values of the same input.
internal fn Values.intersection(self, other: Values) -> Values {
  match (self, other) {
    (:integers(a), :integers(b)) => :integers(a.intersection(b))
    (:categories(a), :categories(b)) => :categories(a.intersection(b))
    else => panic("an input has one kind of value")
  }
}

// Whether the intersection has any values. It's asked of every two rows, so it builds no Set.
internal fn Values.overlaps(self, other: Values) -> Bool {
  claim every value: Int {
    if @has(value) and other.has(value) { result }
  }

  match (self, other) {
    (:integers(a), :integers(b)) => not a.intersection(b).is_empty()
    (:categories(a), :categories(b)) => a.has_any(b)
    else => panic("an input has one kind of value")
  }
}

// These values and their neighbors, which may be outside the input's range.
internal fn Values.within_a_step(self) -> Values {
  match self {
    :integers(range) =>
      :integers(Range { low: range.low.saturating_sub(1), high: range.high.saturating_add(1) })
    :categories(indexes) =>
      :categories(Set.of(indexes.keys().flat_map(index => [index - 1, index, index + 1])))
  }
}

// The least range that holds all of the values. There must be some.
internal fn Values.hull(self) -> Range {
  match self {
    :integers(range) => range
    :categories(indexes) => {
      rising = indexes.keys().sorted()
      Range { low: rising[0], high: rising[rising.size - 1] }
    }
  }
}

internal fn Values.typical(self) -> Int {
  claim if not @is_empty() { @has(result) and result == @held_at() }

  match self {
    :integers(range) => range.middle()
    :categories(indexes) => indexes.key_at(0)
  }
}

// What `typical` returns. Proofs use this, since it has a value even if there are none to pick.
internal spec fn Values.held_at(self) -> Int {
  match self {
    :integers(range) => (range.low + range.high).floor_div(2)
    :categories(indexes) => indexes.keys().first() else 0
  }
}
