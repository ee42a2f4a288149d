# Notes

## Open questions
- **What is one step in a category?** SPEC.md doesn't say. Here it is a move to the next category in the order that they were declared. If any two categories differ, then so do two that are next to each other, so no change is lost.
- **What if the budget is too small to try every threshold?** Both promises can't be kept then, so the run is refused before the first probe, and says how many probes it needs.

## Rules that must always hold
1. Each pair that I'm given differs by one step in exactly one input, and my function really gave two different outcomes for it.
2. Each threshold that I claim is tried at its value and on both sides, where the range allows.
3. My function is never called outside the ranges that I declared.
4. My function is never called more often than my budget allows.
5. I'm never told that the documentation is right when a change was seen that it doesn't mention, or when one of its thresholds wasn't seen.
6. The same description and seed give me the same report.
