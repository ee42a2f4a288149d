// Random values and positions, for ranges of any width.

import random { Rng }
import ./scopes { Scope }
import ./space { Position, Range, Space }
import ./values { Values }

// The remainder is a little biased in very wide ranges, which does no harm to a search.
internal fn uniform(edit rng: Rng, range: Range) -> Int {
  require range.low <= range.high
  claim range.has(result)

  Int(range.low + i128(rng.next()) % (i128(range.high) - range.low + 1))
}

// A value on either side of the anchor, whose distance is about as likely to have any number of
// digits.
internal fn near(edit rng: Rng, range: Range, anchor: Int) -> Int {
  require range.has(anchor)
  claim range.has(result)

  is_up = anchor == range.low or (anchor < range.high and rng.chance(0.5))
  room = u64(if is_up { i128(range.high) - anchor } else { i128(anchor) - range.low })
  if room == 0 { return anchor }

  reach = i128(room >> rng.below(64 - room.leading_zeros()))
  distance = 1 + i128(rng.next()) % reach
  Int(if is_up { anchor + distance } else { anchor - distance })
}

// Limits gather at the ends of a range and near zero, where uniform values seldom land if the range
// is wide. So half of the values are drawn from there.
internal fn likely(edit rng: Rng, range: Range) -> Int {
  require range.low <= range.high
  claim range.has(result)

  smallest = 0.clamp(range.low, range.high)
  match rng.below(16) {
    0 => range.low
    1 => range.high
    2 => smallest
    3 => near(edit rng, range, range.low)
    4 => near(edit rng, range, range.high)
    5..=7 => near(edit rng, range, smallest)
    else => uniform(edit rng, range)
  }
}

internal fn likely_position(edit rng: Rng, space: Space) -> Position {
  space.inputs.map(input => {
    if input.is_category() {
      uniform(edit rng, input.range())
    } else {
      likely(edit rng, input.range())
    }
  })
}

internal fn uniform_position(edit rng: Rng, space: Space) -> Position {
  space.inputs.map(input => uniform(edit rng, input.range()))
}

internal fn one_of(edit rng: Rng, values: Values) -> Int {
  match values {
    :integers(range) => likely(edit rng, range)
    :categories(indexes) => indexes.key_at(rng.below(indexes.size))
  }
}

internal fn position_in(edit rng: Rng, scope: Scope) -> Position {
  scope.by_axis.map(values => one_of(edit rng, values))
}
