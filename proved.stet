// This file is only here for its proofs, and the package's users can't import it.

import ./edges { BudgetTooSmall, Plan, Point, Report }

pub data Refused {}

// Nothing is known about a port's answers, so this stands for any function that a user might probe.
pub port AnyFunction {
  outcome_at(point: Point) -> Text fails Refused
}

// A function that takes a closure is only proved for its callers. This one passes any plan.
//
// The claims on `explore` can only name its calls of `ask`. These name the function's own calls,
// however they are made.
pub fn explore_anything(plan: Plan) -> Report {
  // Each call follows as many calls of `ask`, which lets `explore`'s count stand for this one.
  claim before AnyFunction.outcome_at(_) {
    AnyFunction.outcome_at.calls.size == edges.ask.calls.size
  }

  // No call leaves the ranges, or starts once the budget is spent.
  claim before AnyFunction.outcome_at(point) { point.is_in(plan.inputs) }
  claim before AnyFunction.outcome_at(_) { AnyFunction.outcome_at.calls.size < plan.budget }

  // A plan is only refused before the first call.
  claim if fails and AnyFunction.outcome_at called { fails Refused(_) }

  // Three probes are enough for a threshold, four for each of a row's conditions, and one for a row
  // that has none. A listed point takes one, and two more for each integer input.
  claim if fails BudgetTooSmall(_) {
    plan.budget
      < 3 * plan.documented.size
        + plan.rows.sum(row => max(1, 4 * row.conditions.size))
        + plan.points.size * (1 + 2 * plan.inputs.count(input => not input.is_category()))
  }

  edges.explore(plan, point => AnyFunction.outcome_at(point))
}

// What the claims say of `ask` is true of the function, since it passes on the point and the
// answer.
pub fn ask_anything(point: Point) -> Text {
  claim AnyFunction.outcome_at.calls.size == 1
  claim before AnyFunction.outcome_at(given) { given == point }
  claim if succeeds { AnyFunction.outcome_at returned result }
  claim fails == AnyFunction.outcome_at failed _

  edges.ask(point, given => AnyFunction.outcome_at(given))
}

// The function is only ever called by `ask`, so no answer goes unrecorded. A rule with `inside` has
// to be about an export, which gets a port of its own, and its plan as a handle.
claim before AnyAnswer.next() inside edges.ask { AnyAnswer.next never called }

pub port AnyAnswer {
  next() -> Text fails Refused
}

pub type AnyPlan { plan: Plan }

export fn explore_only_through_ask(given: AnyPlan) {
  _ = edges.explore(given.plan, _ => AnyAnswer.next()) catch _ { return }
}
