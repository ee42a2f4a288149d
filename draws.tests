test "a value stays in its range" (a: Int, b: Int, seed: Int) {
  range = Range { low: min(a, b), high: max(a, b) }
  var rng = random.new(seed)
  for _ in 0..50 {
    expect range.has(near(edit rng, range, likely(edit rng, range)))
  }
}

test "the widest range yields its ends, small numbers and huge ones" {
  range = Range { low: Int.min_value(), high: Int.max_value() }
  var rng = random.new(0)
  values = List.filled_by(500, _ => likely(edit rng, range))
  expect values.has(range.low) and values.has(0) and values.has(range.high)
  expect values.any(value => 0 < value < 1000) and values.any(value => -1000 < value < 0)
  expect values.any(value => (1 << 61) < value < (1 << 62))
}
