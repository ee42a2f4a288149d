// Judges a run slowly and plainly, by the rules in NOTES.md, and compares that with its report.

import edges { Category, Input, Pair, Plan, Report, Threshold, Verdict }
import random
import ./cases { Case }
import ./model { Call, Change, Values, axis_of, change_of, mentions, replaced, stated_cut }

data Run { plan: Plan, outcomes: Map<Values, Text>, changes: List<Change> }

fn Run.new(plan: Plan, calls: [Call]) -> Run {
  outcomes = Map.of(calls, call => (call.values, call.outcome))
  Run { plan, outcomes, changes: model.changes_in(calls) }
}

fn Run.is_mentioned(self, change: Change, threshold: Threshold) -> Bool {
  mentions(@plan, threshold, change.lower.values, change.axis)
}

fn Run.is_out_of_range(self, threshold: Threshold) -> Bool {
  (low, high) = model.ends_of(@plan.inputs[axis_of(@plan, threshold.input)])
  stated_cut(threshold) is some(cut) and (cut < low or cut + 1 > high)
}

// Whether the answer changes at a threshold, with the other inputs as they are in a change. It's
// none if that wasn't tried.
fn Run.holds_beside(self, change: Change, threshold: Threshold) -> Bool? {
  if @is_out_of_range(threshold) { return false }
  cut = try stated_cut(threshold)
  lower = try @outcomes.get(replaced(change.lower.values, change.axis, cut))
  upper = try @outcomes.get(replaced(change.lower.values, change.axis, cut + 1))
  lower != upper
}

fn is_same_kind(a: Change, b: Change) -> Bool {
  a.axis == b.axis and a.lower.outcome == b.lower.outcome and a.upper.outcome == b.upper.outcome
}

fn Run.has_same_categories(self, a: Change, b: Change) -> Bool {
  every axis, input in @plan.inputs {
    not input.is_category() or a.lower.values[axis] == b.lower.values[axis]
  }
}

// The changes that separate the same outcomes in the same input, with the same categories.
fn Run.relatives(self, change: Change, among: [Change]) -> List<Change> {
  among.filter(other => is_same_kind(change, other) and @has_same_categories(change, other))
}

fn Run.slopes(self, change: Change, among: [Change]) -> Bool {
  @is_at_many_values(change, among) and @is_moved_by_others(change)
}

fn Run.is_at_many_values(self, change: Change, among: [Change]) -> Bool {
  among
    .filter(other => is_same_kind(change, other))
    .any(other => Set.of(@relatives(other, among).map(relative => relative.cut())).size > 5)
}

fn Run.is_stated(self, change: Change) -> Bool {
  @plan.documented.any(
    threshold => threshold.value() is not none and @is_mentioned(change, threshold)
  )
}

// Whether the changes between the same two outcomes, other than at a threshold's value, divide the
// other integer inputs into more than five parts.
fn Run.is_moved_by_others(self, change: Change) -> Bool {
  outcomes = [change.lower.outcome, change.upper.outcome]
  kin = @changes.filter(other => {
    outcomes.has(other.lower.outcome)
      and outcomes.has(other.upper.outcome)
      and not @is_stated(other)
  })

  var parts = 1
  for axis, input in @plan.inputs {
    if axis == change.axis or input.is_category() { continue }
    cuts = Set.of(kin.filter(other => other.axis == axis).map(other => other.cut()))
    parts = min(parts * (cuts.size + 1), 6)
  }

  parts > 5
}

// The index of the threshold that a change might be a shift of.
fn Run.suspect(self, change: Change) -> Int? {
  var nearest: (Int, Int)? = none
  for index, threshold in @plan.documented {
    cut = stated_cut(threshold) else continue
    if @is_mentioned(change, threshold) { return none }

    distance = (change.cut() - cut).abs()
    if distance <= @plan.max_shift
        and model.applies(@plan, threshold, change.lower.values, change.axis)
        and @holds_beside(change, threshold) != true
        and (if nearest is some((_, least)) { distance < least } else { true }) {
      nearest = (index, distance)
    }
  }

  (index, _) = try nearest
  if not @slopes(change, @changes) { return index }

  cut = try stated_cut(@plan.documented[index])
  near = @relatives(change, @changes).filter(other => (other.cut() - cut).abs() <= @plan.max_shift)
  here = near.filter(other => other.cut() == change.cut())
  if here.size * 2 > near.size or here.any(other => @runs_straight(other)) { index } else { none }
}

// Whether a slope stays at a change's value, as some other integer input moves, for as long as it
// then takes to change value three times, on each side where it goes on.
fn Run.runs_straight(self, change: Change) -> Bool {
  any along, input in @plan.inputs {
    along != change.axis and not input.is_category() and @runs_straight_along(change, along)
  }
}

fn Run.runs_straight_along(self, change: Change, along: Int) -> Bool {
  line = @relatives(change, @changes)
    .filter(other => {
      every axis, value in change.lower.values {
        axis == change.axis or axis == along or other.lower.values[axis] == value
      }
    })
    .sorted_by(other => other.lower.values[along])

  var runs = List<List<Change>>()
  for index, other in line {
    if index == 0 or line[index - 1].cut() != other.cut() { runs.push([]) }
    runs[runs.size - 1].push(other)
  }

  own = runs.find_where(run => run.has(change)) else panic("a change is its own relative")
  length = apart(runs[own][0], runs[own][runs[own].size - 1], along)
  sides = [runs[own..].map(run => copy run), runs[..own + 1].reversed().map(run => run.reversed())]
  quick = sides.filter_map(side => {
    turn = try side.find_where(run => run[0].cut() != change.cut() and not @is_stated(run[0]))
    before = side[turn - 1]
    some(
      side.get(turn + 2) is some(third)
        and apart(before[before.size - 1], third[0], along) <= length
    )
  })

  length > 0 and not quick.is_empty() and quick.all(it => it)
}

fn apart(a: Change, b: Change, axis: Int) -> Int {
  (a.lower.values[axis] - b.lower.values[axis]).abs()
}

// The changes that are a threshold shifted.
fn Run.shifts_of(self, index: Int) -> List<Change> {
  suspects = @changes.filter(change => @suspect(change) == index)
  suspects.filter(change => {
    suspects.any(other => {
      other.cut() == change.cut() and @holds_beside(other, @plan.documented[index]) == false
    })
  })
}

fn Run.missing_categories(self, threshold: Threshold, seen: [Change]) -> List<Category> {
  var missing = List<Category>()
  for axis, input in @plan.inputs {
    :categories(names) = input.domain else continue
    for value, name in names {
      was_tried = seen.any(change => {
        lower = replaced(change.lower.values, axis, value)
        mentions(@plan, threshold, lower, change.axis)
          and @outcomes.has(lower)
          and @outcomes.has(replaced(change.upper.values, axis, value))
      })

      if was_tried and seen.all(change => change.lower.values[axis] != value) {
        missing.push(Category { input: input.name, name })
      }
    }
  }

  missing
}

// The categories that meet a threshold's conditions, and that none of its changes is in.
fn Run.unchecked_categories(self, threshold: Threshold, seen: [Change]) -> List<Category> {
  var unchecked = List<Category>()
  for axis, input in @plan.inputs {
    :categories(names) = input.domain else continue
    for value, name in names {
      is_covered = threshold.conditions.all(condition => {
        if condition is :among(limited, among) and limited == input.name {
          among.has(name)
        } else {
          true
        }
      })

      if is_covered and seen.all(change => change.lower.values[axis] != value) {
        unchecked.push(Category { input: input.name, name })
      }
    }
  }

  unchecked
}

// The verdict on a threshold that has no shifts.
fn Run.verdict(self, threshold: Threshold, seen: [Change]) -> Verdict {
  if @is_out_of_range(threshold) { return :out_of_range }
  if seen.is_empty() { return :never_observed }
  if threshold.value() is none { return :confirmed }

  missing = @missing_categories(threshold, seen)
  if not missing.is_empty() { return :missing_for(missing) }

  unchecked = @unchecked_categories(threshold, seen)
  if unchecked.is_empty() { :confirmed } else { :unchecked_for(unchecked) }
}

// The changes in each undocumented boundary.
fn Run.boundaries(self, undocumented: [Change]) -> List<List<Change>> {
  var groups = List<List<Change>>()
  for change in undocumented {
    slopes = @slopes(change, undocumented)
    home = groups.find_where(group => {
      first = group[0]
      if slopes {
        is_same_kind(first, change)
      } else {
        first.axis == change.axis
          and first.cut() == change.cut()
          and not @slopes(first, undocumented)
      }
    })

    if home is some(index) { groups[index].push(change) } else { groups.push([change]) }
  }

  groups
}

test "every verdict and undocumented boundary is the one that the rules give" (seed: Int) {
  case = each(Case(seed), Case.with_table(seed), Case.with_points(seed))
  (report, calls) = case.run()
  judge(case.plan, report, calls)
}

// The drawn cases have ranges too narrow for a slope to run straight in.
test "the findings follow the rules where a ragged slope passes a threshold" (seed: Int) {
  var rng = random.new(seed)
  var limit = 14
  limits = List.filled_by(30, _ => {
    if rng.chance(if 8 <= limit <= 12 { 0.4 } else { 0.9 }) {
      limit += [-2, -1, -1, 1][rng.below(4)]
    }

    limit
  })

  plan = Plan {
    inputs: [Input.integer("x", 0, 15), Input.integer("y", 0, 29), Input.integer("z", 0, 1)],
    documented: [Threshold.at_most("x", 10)],
    budget: 100 + rng.below(1000),
    seed,
  }

  (report, calls) = cases.run(plan, values => "{values[0] + values[2] <= limits[values[1]]}")
  judge(plan, report, calls)
}

fn judge(plan: Plan, report: Report, calls: [Call]) {
  run = Run(plan, calls)
  expect report.checks.map(check => check.threshold) == plan.documented

  var undocumented = run.changes.filter(change => {
    not plan.documented.any(threshold => run.is_mentioned(change, threshold))
      and not model.is_in_table(plan, change)
  })

  for index, check in report.checks {
    seen = run.changes.filter(change => run.is_mentioned(change, check.threshold))
    expect check.pairs.map(pair => change_of(plan, pair)) == seen

    shifted = run.shifts_of(index)
    undocumented.retain(change => not shifted.has(change))
    if shifted.is_empty() {
      expect check.verdict == run.verdict(check.threshold, seen)
      continue
    }

    :shifted(shifts) = check.verdict else panic("{check.threshold} should be shifted")
    cut = stated_cut(check.threshold) else panic("only a threshold with a value can be shifted")
    expect shifts.map(shift => (shift.steps, shift.pairs.map(pair => change_of(plan, pair))))
      == shifted.group_by(change => change.cut() - cut).map((steps, group) => (steps, group))
  }

  expect report.undocumented.map(boundary => boundary.pairs.map(pair => change_of(plan, pair)))
    == run.boundaries(undocumented)
}

// For each two outcomes that meet in a finding, its first pair, and its last if that's elsewhere.
fn examples_of(plan: Plan, pairs: [Pair]) -> List<Change> {
  changes = pairs.map(pair => change_of(plan, pair))
  var chosen = List<Change>()
  for change in changes {
    kin = changes.filter(other => is_same_kind(change, other))
    if kin[0] != change { continue }

    chosen.push(change)
    if kin.last() is some(last) and last.cut() != change.cut() { chosen.push(last) }
  }

  chosen
}

// The first pair that the table documents of each edge that no threshold mentions.
fn Run.table_edges(self, pairs: [Pair]) -> List<Pair> {
  pairs.filter(pair => {
    change = change_of(@plan, pair)
    edge = @changes.filter(other => is_same_kind(change, other) and other.cut() == change.cut())
    edge.filter(other => model.is_in_table(@plan, other)).first() == change
      and not edge.any(other => @plan.documented.any(threshold => @is_mentioned(other, threshold)))
  })
}

test "the examples show every finding, and none of them twice" (seed: Int) {
  case = each(Case(seed), Case.with_table(seed), Case.with_points(seed))
  (report, calls) = case.run()
  var findings = List<List<Pair>>()
  for check in report.checks {
    findings.push(check.pairs)
    if check.verdict is :shifted(shifts) { findings.append(shifts.map(shift => shift.pairs)) }
  }

  findings.append(Run(case.plan, calls).table_edges(report.pairs).map(pair => List.filled(1, pair)))
  findings.append(report.undocumented.map(boundary => boundary.pairs))
  expected = Set.of(findings.flat_map(pairs => examples_of(case.plan, pairs))).keys()
  expect report.examples().map(pair => change_of(case.plan, pair)) == expected
}
