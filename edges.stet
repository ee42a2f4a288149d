// Finds where a function's answer changes, and compares those places with its documentation.

pub module

import ./probes { History }
import ./report
import ./space { Position, Space }

pub type Input = space.Input
pub type Domain = space.Domain
pub type Point = space.Point
pub type BadInput = space.BadInput
pub type Probe = probes.Probe
pub type Pair = probes.Pair
pub type Report = report.Report

// What to explore, and how hard.
pub data Plan {
  inputs: List<Input>,
  // The most calls of the function that may be made.
  budget: Size = 2000,
}

// Probes a function, and reports where its outcome changes. `outcome_at` calls the function at a
// point, and names the class of its output. It's called at most once for each point, and if it
// fails, so does the exploration.
pub fn explore<E>(plan: Plan, outcome_at: fn(Point) -> Text fails E) -> Report fails BadInput | E {
  var history = History(Space(plan.inputs))
  var next: Position? = history.space.first()
  while history.outcomes.size < plan.budget and next is some(position) {
    point = Point(history.space, position)
    history.record(Probe { point, outcome: outcome_at(point) })
    next = history.space.after(position)
  }

  Report.of(history)
}
