// Turns probes into source code, so that they can be kept as tests.

import ./probes { Probe }

// A line such as `expect fare(11, "first") == "adult"`, with the inputs in their declared order.
internal fn expectation(function: Str, probe: Probe) -> Text {
  var arguments = List<Text>()
  for axis, input in probe.point.space.inputs {
    value = input.value_text(probe.point.position[axis])
    arguments.push(if input.is_category() { string_literal(value) } else { value })
  }

  "expect {function}({arguments.join(", ")}) == {string_literal(probe.outcome)}"
}

// All that isn't printable ASCII is escaped, since a source file can't hold every character.
fn string_literal(text: Str) -> Text {
  var literal = "\""
  for char in text.chars {
    match char {
      '"' | '\\' | '{' | '}' => literal.add("\\{char}")
      ' '..='~' => literal.push_char(char)
      else => literal.add("\\u\{{Int(char).hex(1)}\}")
    }
  }

  literal + "\""
}
