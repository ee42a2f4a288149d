// Each undocumented edge that isn't part of a slope is a finding, and is kept as a test.

import edges { Input, Plan }

fn is_token_byte(byte: Int) -> Bool {
  byte is 33 | 35..=39 | 42..=43 | 45..=46 | 48..=57 | 65..=90 | 94..=122 | 124 | 126
}

test "a check for a byte in nine ranges has all of its 18 edges kept" {
  report = edges.explore(Plan { inputs: [Input.integer("byte", 0, 255)] }, point => {
    if is_token_byte(point.integer("byte")) { "yes" } else { "no" }
  })

  lower_bytes: List<Int> = [
    32, 33, 34, 39, 41, 43, 44, 46, 47, 57, 64, 90, 93, 122, 123, 124, 125, 126,
  ]
  expect report.undocumented.map(boundary => boundary.pairs[0].lower.point.integer("byte"))
    == lower_bytes
  expect report.examples().map(pair => pair.lower.point.integer("byte")) == lower_bytes
  expect report.as_tests("is_token").lines().count(line => line.starts_with("expect")) == 36
  expect lower_bytes.all(
    byte => "{report}".contains("undocumented: byte between {byte} and {byte + 1}\n")
  )
}
