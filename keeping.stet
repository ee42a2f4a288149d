// Turns probes into source code, so that they can be kept as tests.

import ./answers { RowCheck }
import ./probes { Pair, Probe }
import ./space { Point, Position }

// One line of a test. Its outcome is what the function should give, and may not be what it gave.
internal data Expectation { point: Point, outcome: Text }

// A block for each example, and then one with the first probe of each contradicted row, unless an
// earlier line has it.
internal fn blocks(examples: [Pair], checks: [RowCheck]) -> List<List<Expectation>> {
  claim every block in result {
    every line in block {
      is_corrected(line, checks) or is_uncontradicted(line, examples, checks)
    }
  }

  stated = corrections(checks)
  var all: List<List<Expectation>> =
    examples.map(pair => [expected(stated, pair.lower), expected(stated, pair.upper)])

  var kept = Set.of(all.flat_map(block => block.map(line => line.point.position)))
  var last = List<Expectation>()
  for check in checks {
    if check.verdict is :contradicted(probes) and kept.add(probes[0].point.position) {
      last.push(expected(stated, probes[0]))
    }
  }

  if not last.is_empty() { all.push(last) }
  all
}

// Whether a line expects the outcome of a row that was contradicted at its point.
internal spec fn is_corrected(line: Expectation, checks: [RowCheck]) -> Bool {
  any check in checks {
    check.is_contradicted_at(line.point.position) and check.row.outcome == line.outcome
  }
}

// Whether a line expects what the function gave in an example, and that contradicts no row.
internal spec fn is_uncontradicted(
  line: Expectation,
  examples: [Pair],
  checks: [RowCheck],
) -> Bool {
  (any pair in examples { line.repeats(pair.lower) or line.repeats(pair.upper) })
    and every check in checks { not check.is_contradicted_at(line.point.position) }
}

spec fn Expectation.repeats(self, probe: Probe) -> Bool {
  @point.position == probe.point.position and @outcome == probe.outcome
}

// The table's outcome at each probe that gave another.
fn corrections(checks: [RowCheck]) -> Map<Position, Text> {
  claim every position, outcome in result {
    any check in checks {
      check.is_contradicted_at(position) and check.row.outcome == outcome
    }
  }

  claim every check in checks {
    if check.verdict is :contradicted(probes) {
      every probe in probes { result.has(probe.point.position) }
    }
  }

  var stated = Map<Position, Text>()
  for check in checks {
    :contradicted(probes) = check.verdict else continue
    for probe in probes { stated[probe.point.position] = check.row.outcome }
  }

  stated
}

fn expected(stated: Map<Position, Text>, probe: Probe) -> Expectation {
  Expectation { point: probe.point, outcome: stated.get(probe.point.position) else probe.outcome }
}

// A line such as `expect fare(11, "first") == "adult"`, with the inputs in their declared order.
internal fn Expectation.line(self, function: Str) -> Text {
  var arguments = List<Text>()
  for axis, input in @point.space.inputs {
    value = input.value_text(@point.position[axis])
    arguments.push(if input.is_category() { string_literal(value) } else { value })
  }

  "expect {function}({arguments.join(", ")}) == {string_literal(@outcome)}"
}

// All that isn't printable ASCII is escaped, since a source file can't hold every character.
fn string_literal(text: Str) -> Text {
  var literal = "\""
  for char in text.chars {
    match char {
      '"' | '\\' | '{' | '}' => literal.add("\\{char}")
      ' '..='~' => literal.push_char(char)
      else => literal.add("\\u\{{Int(char).hex(1)}\}")
    }
  }

  literal + "\""
}
