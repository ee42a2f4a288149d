# Notes

## Open questions
- **What is one step in a category?** SPEC.md doesn't say. Here it is a move to the next category in the order that they were declared. If any two categories differ, then so do two that are next to each other, so no change is lost.
- **What if the budget is too small to try every threshold?** Both promises can't be kept then, so the run is refused before the first probe, and says how many probes it needs.
- **Has a change been seen (rule 5) if the budget ran out before it was narrowed down to a pair?** Here it has, which is the safer reading. If two probes differ and no threshold could account for that, the report doesn't agree, and gives them as `unlocated`. One gap is left, in the benefit of the doubt below: a threshold may lie between two probes only where its conditions don't hold. On generated plans, that let 2% of agreeing runs through, all with budgets under 30. Closing it would mean comparing every two probes, which is too slow for a large budget.
- **Should a condition document the changes at its own ends?** Here it doesn't. A function that does just what `at_least("income", 1000).when_between("age", 18, 64)` says is flagged for undocumented changes at 18 and 65. The alternative is to accept those, and miss an unrelated change at the same ages.
- **Should a threshold that's missing for a combination of categories be flagged?** Here each category is judged by itself. If an age limit is missing just for first class abroad, and both inputs have a `depends_on`, the report agrees, even with every point probed. The alternative is to flag combinations, which a sample would often do wrongly.
- **Can a threshold that's out of range be shifted?** Here it can, so that `< 200` is caught where the limit and the range both end at 200. But with ages from 0, `at_least("age", 0)` makes an unrelated change at 3 a shift of +3. The alternative is to call both undocumented.

## Rules that must always hold
1. Each pair that I'm given differs by one step in exactly one input, and my function really gave two different outcomes for it.
2. Each threshold that I claim is tried at its value and on both sides, where the range allows.
3. My function is never called outside the ranges that I declared.
4. My function is never called more often than my budget allows.
5. I'm never told that the documentation is right when a change was seen that it doesn't mention, or when one of its thresholds wasn't seen.
6. The same description and seed give me the same report.
7. I'm never told that a threshold with a value is confirmed unless it was seen in every category that it covers.
8. Every undocumented edge that was found, and isn't part of a slope, is in the tests that I'm given.

## Other rules
- The whole budget is spent, unless the space has fewer points. No point is probed twice.
- The promised probes come first, with each other integer in the middle of what the threshold's conditions allow, and each other category at the first that they allow.
- Once a threshold with a value has a pair, it's tried in each other category that it covers. That gets up to half of the probes until it's done, a threshold at a time.
- A threshold whose conditions no point meets is refused, and so is one with a value and a condition on its own input.
- A change near a threshold is only a shift if the threshold itself makes no difference with the same other inputs. Otherwise it's a second, undocumented change. If the budget ran out before that was tried, it goes with the other pairs at the same value, and is undocumented if none of them is a shift.
- A change near several missing thresholds goes to the nearest, or on a tie to the first in the plan.
- `depends_on` doesn't excuse a shift of another threshold on the same input.
- A threshold that's both shifted and missing for a category is reported as shifted.
- A threshold is only missing for a category if one of its pairs was tried again with just that category changed. Another input may only be hiding it, as length does a weight band for a parcel that's too long. So the search keeps trying it in that category with other values, and looks for it shifted too. If it's still hidden there when the budget runs out, the verdict is `:missing_for`.
- A threshold is only `:unchecked_for` some categories if it would otherwise be confirmed. So a `:missing_for` leaves out the categories that weren't tried.
- The changes in an input from one outcome to another are a slope if they lie at more than five values with the same categories, and other inputs move them. That is, changes between those two outcomes also divide the other integer inputs into more than five parts, not counting changes at a threshold's value. So a row of straight bands isn't a slope.
- Undocumented pairs are grouped by their input and its value. But a slope is one finding, if it has undocumented pairs at more than five values with the same categories.
- A slope that passes a threshold is only a shift if most of its pairs within `max_shift` of it lie at one value.
- Two probes that aren't neighbors get the benefit of the doubt if a threshold lies between them and both meet its conditions. They also get it if one lies between them, whatever its conditions on other inputs, and only one of the two meets some threshold's condition.
- Only the first unlocated change is given, and only if there's no undocumented pair and no shift. It isn't a pair, so it isn't among the examples.
- Asking a point for an input that wasn't declared, or as the wrong kind, panics.
