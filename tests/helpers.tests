// Pieces of plans, functions and readings of reports that several test files share.

import edges { Input, Pair, Point, Report, Row }

// A function fails with this to show that a plan got as far as a call.
pub data WasCalled {}

// A categorical input whose categories are a prefix and a number, counting from 0.
pub fn numbered(name: Str, prefix: Str, count: Size) -> Input {
  Input.category(name, names(prefix, count))
}

pub fn names(prefix: Str, count: Size) -> List<Text> {
  List.filled_by(count, index => "{prefix}{index}")
}

pub fn forty_zones() -> Input { numbered("zone", "z", 40) }

pub fn parcel_inputs(longest: Int = 200) -> List<Input> {
  [Input.integer("grams", 1, 30_000), Input.integer("length", 1, longest), forty_zones()]
}

pub fn ages(outcome: Str, low: Int, high: Int) -> Row {
  Row.gives(outcome).when_between("age", low, high)
}

pub fn fare_from(first_full: Int, point: Point) -> Text {
  if point.integer("age") < first_full { "half" } else { "full" }
}

// The value just below each change in one input, in the pairs' order and with any repeats.
pub fn cuts_in(pairs: [Pair], input: Str) -> List<Int> {
  pairs.filter(pair => pair.input() == input).map(pair => pair.lower.point.integer(input))
}

// Whether the undocumented changes in grams are just the two ends of an offer for 990 to 1000 g.
pub fn flags_the_offer(report: Report) -> Bool {
  flagged = report.undocumented.flat_map(boundary => boundary.pairs)
  Set.of(cuts_in(flagged, "grams")) == Set.of([989, 1000])
}
