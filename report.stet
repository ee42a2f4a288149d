// What an exploration found.

import ./answers { RowCheck }
import ./boundaries { Boundary, Kind, kind_of }
import ./categories { Category }
import ./compare { Check }
import ./keeping { Expectation }
import ./listed_outcomes
import ./probes { History, Pair, Probe, are_among }
import ./regions { Unlocated }
import ./shifts { Shift }
import ./space { Position }
import ./tables { Table }
import ./targets { Target }

pub data Report {
  // Every pair that was found, by input and then by value.
  pairs: List<Pair>,
  // One for each documented threshold, in the plan's order.
  checks: List<Check>,
  // One for each row of the table, in the plan's order.
  rows: List<RowCheck> = [],
  // One pair for each edge that only the table documents. An edge is an input, its value and two
  // outcomes.
  table_edges: List<Pair> = [],
  // The changes that neither a threshold nor the table accounts for.
  undocumented: List<Boundary>,
  // An undocumented change that was seen, but not narrowed down to a pair. It's only looked for if
  // there are no undocumented pairs and no shifts.
  unlocated: Unlocated? = none,
  // The listed points whose outcomes no row states and no pair has, though some other call
  // differed. The budget was too small to check them. They are in the plan's order.
  unchecked_points: List<Probe> = [],
  probe_count: Int,
  // Whether every point was probed. If not, there may be changes that weren't found.
  is_exhaustive: Bool,
}

// Whether each pair in a check, a shift, a table's edge or a boundary is one of `pairs`.
internal spec fn Report.cites_only_its_pairs(self) -> Bool {
  (every check in @checks { check.is_drawn_from(@pairs) })
    and are_among(@table_edges, @pairs)
    and every boundary in @undocumented { are_among(boundary.pairs, @pairs) }
}

internal fn Report.of(
  history: History,
  targets: [Target],
  published: Table,
  points: [Position],
  max_shift: Size,
) -> Report {
  proved require every target in targets { target.is_in(history.space) }
  proved require published.is_in(history.space)
  claim if result.agrees() {
    compare.match_up(history.space, result.pairs, targets, published)
  }

  claim if result.agrees() { regions.are_uniform(history, targets, published) }
  claim if result.agrees() {
    listed_outcomes.are_accounted_for(points, history, result.pairs, published)
  }

  claim every pair in result.pairs { history.has(pair.lower) and history.has(pair.upper) }
  claim history.has_every_change_in(result.pairs)
  claim result.checks.size == targets.size and every index, check in result.checks {
    check.threshold == targets[index].threshold
      and check.has_its_pairs(history.space.inputs, result.pairs)
      and check.overlooks_no_category(history)
  }

  claim result.rows.size == published.rows.size and every index, check in result.rows {
    check.row == published.rows[index].row
      and check.has_its_contradictions(history)
      and check.overlooks_no_category(history)
  }

  claim result.cites_only_its_pairs()
  claim if result.unlocated is some(change) { change.is_in(history) }

  pairs = history.pairs.sorted_by(pair => (pair.axis, pair.cut(), pair.lower.point.position[..]))
  comparison = compare.compare(history, pairs, targets, published, max_shift)
  table_edges = find_table_edges(pairs, comparison.checks, published)
  unchecked_points = listed_outcomes.unchecked(points, history, pairs, published)
  Report {
    pairs,
    checks: comparison.checks,
    rows: published.rows.map(placed => answers.check(history, placed)),
    table_edges,
    undocumented: comparison.undocumented,
    unlocated: comparison.unlocated,
    unchecked_points,
    probe_count: history.outcomes.size,
    is_exhaustive: history.space.point_count() == history.outcomes.size,
  }
}

// The first pair that the table documents of each edge that no threshold mentions.
fn find_table_edges(pairs: [Pair], checks: [Check], published: Table) -> List<Pair> {
  claim are_among(result, pairs)

  if published.rows.is_empty() { return [] }

  var shown = Set.of(checks.flat_map(check => check.pairs.map(edge_of)))
  var chosen = List<Pair>()
  for pair in pairs {
    if not shown.has(edge_of(pair)) and published.documents(pair) {
      shown.add(edge_of(pair))
      chosen.push(pair)
    }
  }

  chosen
}

fn edge_of(pair: Pair) -> (Kind, Int) { (kind_of(pair), pair.cut()) }

// Whether every threshold and row was confirmed, each listed point was checked, and no other change
// was seen.
pub fn Report.agrees(self) -> Bool {
  @undocumented.is_empty()
    and @unlocated is none
    and @unchecked_points.is_empty()
    and @checks.all(check => check.verdict is :confirmed)
    and @rows.all(check => check.verdict is :confirmed)
}

// A few of the pairs, to keep as tests. For each threshold, shift and undocumented boundary, it has
// one for each two outcomes that meet there, and one more at its far end if it slopes. It also
// has one for each edge that only the table documents.
pub fn Report.examples(self) -> List<Pair> {
  claim if @cites_only_its_pairs() { are_among(result, @pairs) }

  var chosen = List<Pair>()
  for check in @checks {
    chosen.append(representatives(check.pairs))
    if check.verdict is :shifted(shifts) {
      for shift in shifts { chosen.append(representatives(shift.pairs)) }
    }
  }

  chosen.extend(@table_edges)
  for boundary in @undocumented {
    invariant if @cites_only_its_pairs() { are_among(chosen, @pairs) }

    chosen.append(representatives(boundary.pairs))
  }

  // Two thresholds may share a pair.
  var seen = Set<(Int, List<Int>)>()
  chosen.filter(pair => seen.add((pair.axis, pair.lower.point.position)))
}

fn representatives(pairs: [Pair]) -> List<Pair> {
  claim are_among(result, pairs)

  var chosen = List<Pair>()
  for _, members in pairs.group_by(kind_of) {
    (first, last) = (members[0], members[members.size - 1])
    chosen.push(first)
    if last.cut() != first.cut() { chosen.push(last) }
  }

  chosen
}

// The examples as `expect` lines, for a function that takes the inputs in their declared order and
// returns the outcome. They expect what the table states, and end with a probe of each contradicted
// row. Elsewhere they say what the function does now, so mend what's flagged first.
pub fn Report.as_tests(self, function: Str) -> Text {
  @test_blocks().map(block => block.map(one => "{one.line(function)}\n").join("")).join("\n")
}

internal fn Report.test_blocks(self) -> List<List<Expectation>> {
  claim if @cites_only_its_pairs() {
    every block in result {
      every line in block {
        keeping.is_corrected(line, @rows) or keeping.is_uncontradicted(line, @pairs, @rows)
      }
    }
  }

  keeping.blocks(@examples(), @rows)
}

// A line for each finding, and under it a pair that shows it.
Report is Shown {
  fn text(self) -> Text {
    var lines =
      @checks.flat_map(check_lines) + table_lines(@rows) + @undocumented.flat_map(boundary_lines)
    if @unlocated is some(change) {
      lines.append(["undocumented: a change that the budget was too small to locate", "  {change}"])
    }

    lines.append(point_lines(@unchecked_points))
    coverage = if @is_exhaustive { "the whole space" } else { "a sample of the space" }
    found = @pairs.size.with_noun("pair", "pairs")
    lines.push("{found} from {@probe_count.with_noun("probe", "probes")}, {coverage}")
    lines.join("\n")
  }
}

fn check_lines(check: Check) -> List<Text> {
  threshold = check.threshold
  match check.verdict {
    :confirmed => ["confirmed: {threshold}"]
    :shifted(shifts) => shifts.flat_map(shift => shift_lines(check, shift))
    :missing_for(categories) => ["never observed for {categories_text(categories)}: {threshold}"]
    :unchecked_for(categories) => ["{not_checked(categories)}: {threshold}"]
    :never_observed => ["never observed: {threshold}"]
    :out_of_range => ["never observed, as a side of it is out of range: {threshold}"]
  }
}

// A table may have hundreds of rows, so those that are confirmed are only counted.
fn table_lines(checks: [RowCheck]) -> List<Text> {
  if checks.is_empty() { return [] }

  confirmed = checks.count(check => check.verdict is :confirmed)
  checks.flat_map(row_lines) + ["rows confirmed: {confirmed} of {checks.size}"]
}

fn row_lines(check: RowCheck) -> List<Text> {
  match check.verdict {
    :confirmed => []
    :contradicted(probes) => {
      share = "{probes.size.with_commas()} of {check.probe_count.with_noun("probe", "probes")}"
      ["contradicted at {share}: {check.row}", "  {probes[0]}"]
    }
    :unchecked_for(categories) => ["{not_checked(categories)}: {check.row}"]
  }
}

const most_unchecked_named = 5

fn not_checked(categories: [Category]) -> Text {
  named = categories.first_items(most_unchecked_named)
  rest = if named.size < categories.size { " and {categories.size - named.size} more" } else { "" }
  "not checked for {categories_text(named)}{rest}"
}

fn point_lines(unchecked: [Probe]) -> List<Text> {
  if unchecked.is_empty() { return [] }

  count = unchecked.size.with_noun("listed point", "listed points")
  var lines: List<Text> = ["not checked, as the budget was too small: {count}"]
  lines.append(unchecked.first_items(most_unchecked_named).map(probe => "  {probe}"))
  lines
}

fn categories_text(categories: [Category]) -> Text {
  categories.map(category => "{category.input} = {category.name}").join(", ")
}

fn shift_lines(check: Check, shift: Shift) -> List<Text> {
  sign = if shift.steps > 0 { "+" } else { "" }
  extent = if check.pairs.is_empty() { "" } else { " in places" }
  ["shifted by {sign}{shift.steps}{extent}: {check.threshold}", "  {shift.pairs[0]}"]
}

fn boundary_lines(boundary: Boundary) -> List<Text> {
  first = boundary.pairs[0]
  last = boundary.pairs[boundary.pairs.size - 1]
  input = first.lower.point.space.inputs[first.axis]
  span = "between {input.value_text(first.cut())} and {input.value_text(last.cut() + 1)}"
  if boundary.place_count() == 1 { return ["undocumented: {input.name} {span}", "  {first}"] }

  ["undocumented: {input.name} at {boundary.place_count()} places {span}", "  {first}", "  {last}"]
}
