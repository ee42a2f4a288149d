// This file is only here for its proofs, and the package's users can't import it.

import ./edges { Plan, Point, Report }

pub data Refused {}

// Nothing is known about a port's answers, so this stands for any function that a user might probe.
pub port AnyFunction {
  outcome_at(point: Point) -> Text fails Refused
}

// A function that takes a closure is only proved for its callers. This one passes any plan.
pub fn explore_anything(plan: Plan) -> Report {
  edges.explore(plan, point => AnyFunction.outcome_at(point))
}
