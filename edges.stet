// Finds where a function's answer changes, and compares those places with its documentation.

pub module

import ./answers
import ./boundaries
import ./categories
import ./compare
import ./conditions
import ./listed
import ./probes { History, are_among, are_paired }
import ./promises {
  applies_at, covers_row_from, divides, is_at_end, is_beside, is_consistent, is_end, is_in_scope,
  is_one_step, lies_between, meets, must_try, rules_out, spells_out, tells_apart, treats_alike,
}
import ./regions
import ./report
import ./rows
import ./search { Search }
import ./shifts
import ./space { Position, Space }
import ./tables { Table }
import ./targets { Target }
import ./thresholds

pub type Input = space.Input
pub type Domain = space.Domain
pub type Point = space.Point
pub type BadInput = space.BadInput
pub type Threshold = thresholds.Threshold
pub type Rule = thresholds.Rule
pub type Condition = conditions.Condition
pub type BadThreshold = targets.BadThreshold
pub type Row = rows.Row
pub type BadRow = tables.BadRow
pub type ConflictingRows = tables.ConflictingRows
pub type Flaw = conditions.Flaw
pub type InputValue = listed.InputValue
pub type BadPoint = listed.BadPoint
pub type PointFlaw = listed.PointFlaw
pub type Probe = probes.Probe
pub type Pair = probes.Pair
pub type Boundary = boundaries.Boundary
pub type Unlocated = regions.Unlocated
pub type Check = compare.Check
pub type Verdict = compare.Verdict
pub type RowCheck = answers.RowCheck
pub type RowVerdict = answers.RowVerdict
pub type Shift = shifts.Shift
pub type Category = categories.Category
pub type Report = report.Report

// What to explore, and how hard.
pub data Plan {
  inputs: List<Input>,
  documented: List<Threshold> = [],
  // The published table, which says what the answer should be.
  rows: List<Row> = [],
  // Points to try before any others. Each has a value for every input, in any order.
  points: List<List<InputValue>> = [],
  // The most calls of the function that may be made.
  budget: Size = 2000,
  // How many steps from a threshold a change may be, and still count as that threshold shifted.
  max_shift: Size = 3,
  // The same plan always makes the same probes. Another seed samples other points.
  seed: Int = 0,
}

// The budget doesn't cover trying each listed point and its neighbors, each threshold at its value
// and on both sides, and each row at its ends and just outside them.
pub data BudgetTooSmall { budget: Int, needed: Int }

BudgetTooSmall is Shown {
  fn text(self) -> Text {
    "trying the points, thresholds and rows takes {@needed} probes, but the budget is {@budget}"
  }
}

// Probes a function, and reports where its outcome changes. `outcome_at` calls the function at a
// point, and names the class of its output. It's called at most once for each point, and if it
// fails, so does the exploration. Nothing else, such as the clock, has any effect on the report.
pub fn explore<E>(plan: Plan, outcome_at: fn(Point) -> Text fails E) -> Report
    fails BadInput | BadThreshold | BadRow | ConflictingRows | BadPoint | BudgetTooSmall | E
    uses nothing {
  // ---- What is called ----

  // No call leaves the ranges or exceeds the budget.
  claim before ask(point, _) { point.is_in(plan.inputs) }
  claim ask.calls.size <= plan.budget

  // Each threshold is tried at its value and on both sides, where the range allows.
  claim if succeeds {
    every threshold in plan.documented {
      any base: Position { was_tried_from(base, plan.inputs, threshold) }
    }
  }

  // Each row is tried, at each of its ends and just outside them, where the range allows.
  claim if succeeds {
    every row in plan.rows {
      any base: Position { was_row_tried_from(base, plan.inputs, row) }
    }
  }

  // Every listed point is tried, with just the values that it gives.
  claim if succeeds {
    every values in plan.points {
      any ask(point, _) returned _ { spells_out(plan.inputs, values, point.position) }
    }
  }

  // So are its neighbors, where the range allows.
  claim if succeeds {
    every values in plan.points {
      any base: Position { was_tried_around(base, plan.inputs, values) }
    }
  }

  // ---- The pairs ----

  // Each pair's outcomes are ones that the function gave at its points.
  claim if succeeds {
    every pair in result.pairs { is_real(plan, pair.lower) and is_real(plan, pair.upper) }
  }

  // So are those in every finding.
  claim if succeeds {
    result.cites_only_its_pairs() and are_among(result.examples(), result.pairs)
  }

  claim if succeeds and result.unlocated is some(change) {
    is_real(plan, change.first)
      and is_real(plan, change.second)
      and change.first.outcome != change.second.outcome
  }

  // No change between two neighboring calls is left out.
  claim if succeeds {
    every ask(lower, _) returned below {
      every ask(upper, _) returned above {
        every axis: Int {
          if is_one_step(lower.position, upper.position, axis) and below != above {
            are_paired(result.pairs, lower.position, upper.position)
          }
        }
      }
    }
  }

  // ---- The thresholds' verdicts ----

  // Each threshold has its check, with just the pairs that it mentions.
  claim if succeeds {
    result.checks.size == plan.documented.size and every index, check in result.checks {
      check.threshold == plan.documented[index] and check.has_its_pairs(plan.inputs, result.pairs)
    }
  }

  // A threshold with a value is only confirmed if it was seen in every category that it covers.
  claim if succeeds {
    every check in result.checks {
      if check.verdict is :confirmed and check.threshold.rule is not :any_change {
        every axis, input in plan.inputs {
          every category: Int {
            if input.domain is :categories(_)
                and is_in_scope(check.threshold.conditions, input, category) {
              any pair in check.pairs { pair.lower.point.position[axis] == category }
            }
          }
        }
      }
    }
  }

  // Nor does it pass for merely unchecked if it vanished for a category that it covers. That is,
  // one of its pairs was tried again with that category, and it has no pair there.
  claim if succeeds {
    every check in result.checks {
      if check.verdict is :confirmed | :unchecked_for(_)
          and check.threshold.rule is not :any_change {
        every axis, input in plan.inputs {
          every category: Int {
            if input.domain is :categories(_)
                and is_in_scope(check.threshold.conditions, input, category)
                and any pair in check.pairs { was_retried(pair, axis, category) } {
              any pair in check.pairs { pair.lower.point.position[axis] == category }
            }
          }
        }
      }
    }
  }

  // ---- The table, and its rows' verdicts ----

  // A table is never accepted if it states two outcomes for one point.
  claim if succeeds { is_consistent(plan.inputs, plan.rows) }

  // Each row has its check, in the plan's order.
  claim if succeeds {
    result.rows.size == plan.rows.size
      and every index, check in result.rows { check.row == plan.rows[index] }
  }

  // If a call gave an outcome that a row rules out, that row is contradicted, and cites the call.
  claim if succeeds {
    every check in result.rows {
      every ask(point, _) returned answer {
        if rules_out(plan.inputs, check.row, point.position, answer) {
          check.is_contradicted_at(point.position)
        }
      }
    }
  }

  // No other row is, and no other call is cited.
  claim if succeeds {
    every check in result.rows {
      if check.verdict is :contradicted(cited) {
        not cited.is_empty() and every probe in cited {
          is_real(plan, probe)
            and rules_out(plan.inputs, check.row, probe.point.position, probe.outcome)
        }
      }
    }
  }

  // A row is only confirmed if it was tried in every category that it covers, at each of its ends.
  claim if succeeds {
    every check in result.rows {
      if check.verdict is :confirmed {
        every axis, input in plan.inputs {
          every category: Int {
            if input.domain is :categories(_)
                and is_in_scope(check.row.conditions, input, category) {
              was_row_tried_in(plan.inputs, check.row, axis, category)
            }
          }
        }
      }
    }
  }

  // The generated tests never expect an outcome that the table rules out.
  claim if succeeds {
    every block in result.test_blocks() {
      every line in block {
        every row in plan.rows {
          not rules_out(plan.inputs, row, line.point.position, line.outcome)
        }
      }
    }
  }

  // ---- What `agrees()` promises ----

  // A report only agrees if the documentation mentions every pair, and each threshold has a pair.
  claim if succeeds and result.agrees() {
    every pair in result.pairs {
      tells_apart(plan.inputs, plan.rows, pair.lower.point.position, pair.upper.point.position)
        or any threshold in plan.documented { pair.is_mentioned_by(plan.inputs, threshold) }
    }
  }

  claim if succeeds and result.agrees() {
    every threshold in plan.documented {
      any pair in result.pairs { pair.is_mentioned_by(plan.inputs, threshold) }
    }
  }

  // Nor does it agree if any two calls differ, however far apart, and no threshold or row gives a
  // reason.
  claim if succeeds and result.agrees() {
    every ask(first, _) returned first_answer {
      every ask(second, _) returned second_answer {
        first_answer == second_answer
          or divides(plan.inputs, plan.rows, first.position, second.position)
          or any threshold in plan.documented {
            not treats_alike(plan.inputs, threshold, first.position, second.position)
          }
      }
    }
  }

  // A threshold's condition is never the only reason. Some threshold or row lies between the two.
  claim if succeeds and result.agrees() {
    every ask(first, _) returned first_answer {
      every ask(second, _) returned second_answer {
        first_answer == second_answer
          or divides(plan.inputs, plan.rows, first.position, second.position)
          or any threshold in plan.documented {
            lies_between(plan.inputs, threshold, first.position, second.position)
          }
      }
    }
  }

  // A report never agrees once the function has been seen to break the table.
  claim if succeeds and result.agrees() {
    every row in plan.rows {
      every ask(point, _) returned answer {
        not rules_out(plan.inputs, row, point.position, answer)
      }
    }
  }

  // A report only agrees if what each listed point gave is stated by a row or is in a pair, unless
  // every call gave the same.
  claim if succeeds and result.agrees() {
    every values in plan.points {
      any ask(point, _) returned answer {
        spells_out(plan.inputs, values, point.position)
          and ((any row in plan.rows { row.outcome == answer })
            or (any pair in result.pairs { pair.has_outcome(answer) })
            or every ask(_, _) returned other { other == answer })
      }
    }
  }

  var history = History(Space(plan.inputs))
  placed = plan.documented.map(threshold => Target(history.space, threshold))
  published = Table(history.space, plan.rows)
  points = listed.positions_of(history.space, plan.points)

  for_thresholds = targets.promised_probes(history.space, placed)
  for_documentation = published.with_promised(history.space, for_thresholds)
  promised = listed.ahead_of(history.space, points, for_documentation)
  prove every target in placed { target.is_covered_by(promised, history.space) }
  prove every row in published.rows {
    covers_row_from(row.scope.base(), promised, history.space.inputs, row.row)
  }

  if promised.size > plan.budget {
    fail BudgetTooSmall { budget: plan.budget, needed: promised.size }
  }

  for done, position in promised {
    invariant is_true_record(history) and history.outcomes.size <= done
    invariant every earlier in promised[..done] { history.outcomes.has(earlier) }

    probe(edit history, position, outcome_at)
  }

  limit = if history.space.point_count() is some(count) {
    min(count, plan.budget)
  } else {
    plan.budget
  }

  var search = Search(history, placed, published, points, plan.max_shift, plan.seed)
  while history.outcomes.size < limit {
    invariant is_true_record(history) and every tried in promised { history.outcomes.has(tried) }

    for position in search.propose(history) {
      invariant is_true_record(history) and every tried in promised { history.outcomes.has(tried) }

      if history.outcomes.size < limit { probe(edit history, position, outcome_at) }
    }
  }

  prove every tried in promised {
    any ask(point, _) returned _ { point.position == tried }
  }

  prove every index, target in placed {
    was_tried_from(target.scope.base(), plan.inputs, plan.documented[index])
  }

  prove every index, row in published.rows {
    was_row_tried_from(row.scope.base(), plan.inputs, plan.rows[index])
  }

  prove every index, row in plan.rows {
    any base: Position { was_row_tried_from(base, plan.inputs, row) }
  } by {
    prove was_row_tried_from(published.rows[index].scope.base(), plan.inputs, row)
  }

  prove every index, base in points { was_tried_around(base, plan.inputs, plan.points[index]) }

  found = Report.of(history, placed, published, points, plan.max_shift)
  prove every position, _ in history.outcomes { position.size == plan.inputs.size }
  prove every index, values in plan.points {
    spells_out(plan.inputs, values, points[index])
      and history.outcomes.get(points[index]) is some(outcome)
      and was_answered(points[index], outcome)
  }

  found
}

// Calls the function at a position, unless its answer there is already known.
fn probe<E>(edit history: History, position: Position, outcome_at: fn(Point) -> Text fails E)
    fails E {
  claim identical(history.space, old history.space)
  claim ask.calls.size == if (old history).outcomes.has(position) { 0 } else { 1 }

  // The answer is recorded, and the earlier ones are kept.
  claim if succeeds {
    history.outcomes.has(position)
      and history.outcomes.size == old history.outcomes.size + ask.calls.size
  }

  claim every ask(point, _) returned answer { history.outcomes.get(point.position) == answer }
  claim every known, outcome in old history.outcomes { history.outcomes.get(known) == outcome }
  claim every known, outcome in history.outcomes {
    (old history).outcomes.get(known) == outcome or was_answered(known, outcome)
  }

  if history.outcomes.has(position) { return }
  point = Point(history.space, position)
  history.record(Probe { point, outcome: ask(point, outcome_at) })
}

// A claim can't name a closure's calls, so every call of the user's function goes through here.
internal fn ask<E>(point: Point, outcome_at: fn(Point) -> Text fails E) -> Text fails E {
  outcome_at(point)
}

spec fn was_answered(position: [Int], outcome: Str) -> Bool {
  any ask(point, _) returned answer { point.position == position and answer == outcome }
}

spec fn is_real(plan: Plan, probe: Probe) -> Bool {
  probe.point.is_in(plan.inputs) and was_answered(probe.point.position, probe.outcome)
}

// Whether both points of a pair were also tried with this value on this axis.
spec fn was_retried(pair: Pair, axis: Int, value: Int) -> Bool {
  0 <= axis < pair.lower.point.position.size
    and (any ask(point, _) returned _ {
      point.position == pair.lower.point.position.with_item_at(axis, value)
    })
    and any ask(point, _) returned _ {
      point.position == pair.upper.point.position.with_item_at(axis, value)
    }
}

// Whether the calls tried all that they must for a threshold. Those calls meet its conditions, and
// are the same as the base in every other input.
spec fn was_tried_from(base: [Int], inputs: [Input], threshold: Threshold) -> Bool {
  base.size == inputs.size and every axis: Int {
    every value: Int {
      if must_try(inputs, threshold, axis, value) {
        any ask(point, _) returned _ {
          point.position == base.with_item_at(axis, value)
            and applies_at(inputs, threshold, point.position)
        }
      }
    }
  }
}

// Whether the calls tried a row, at each end and just outside it. The base meets the row, and those
// calls are the same as it in every other input.
spec fn was_row_tried_from(base: [Int], inputs: [Input], row: Row) -> Bool {
  meets(inputs, row, base)
    and (any ask(point, _) returned _ { meets(inputs, row, point.position) })
    and every axis: Int {
      every value: Int {
        if is_at_end(inputs, row, axis, value) {
          any ask(point, _) returned _ { point.position == base.with_item_at(axis, value) }
        }
      }
    }
}

// Whether a row was tried in this category of this axis, and at each of its ends if it has any.
spec fn was_row_tried_in(inputs: [Input], row: Row, axis: Int, category: Int) -> Bool {
  (any ask(point, _) returned _ {
    meets(inputs, row, point.position) and point.position.get(axis) == category
  })
    and every end_axis: Int {
      every end: Int {
        if is_end(inputs, row, end_axis, end) {
          any ask(point, _) returned _ {
            meets(inputs, row, point.position)
              and point.position.get(axis) == category
              and point.position.get(end_axis) == end
          }
        }
      }
    }
}

// Whether the base is a listed point, and the calls tried each of its neighbors.
spec fn was_tried_around(base: [Int], inputs: [Input], values: [InputValue]) -> Bool {
  spells_out(inputs, values, base) and every axis: Int {
    every value: Int {
      if is_beside(inputs, base, axis, value) {
        any ask(point, _) returned _ { point.position == base.with_item_at(axis, value) }
      }
    }
  }
}

// The history has the answer to each call so far, and nothing else.
spec fn is_true_record(history: History) -> Bool {
  ask.calls.size == history.outcomes.size
    and (every position, outcome in history.outcomes { was_answered(position, outcome) })
    and every ask(point, _) returned answer { history.outcomes.get(point.position) == answer }
}
