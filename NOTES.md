# Notes

## Open questions
- **Should a straight edge be kept (rule 8) when the rule for slopes takes it for part of one?** Here it isn't, since one rule decides what's a slope, and it goes by the two outcomes that meet. So a check that two bytes are each in nine ranges is taken for slopes, and `as_tests` pins 8 of its 36 edges. A straight limit is also folded into a real slope between the same outcomes, even in another category. The alternative is to keep each value that has several pairs, which would also list every step of a steep slope.

## Rules that must always hold
1. Each pair that I'm given differs by one step in exactly one input, and my function really gave two different outcomes for it.
2. Each threshold that I claim is tried at its value and on both sides, where the range allows.
3. My function is never called outside the ranges that I declared.
4. My function is never called more often than my budget allows.
5. I'm never told that the documentation is right when a change was seen that it doesn't mention, or when one of its thresholds wasn't seen.
6. The same description and seed give me the same report.
7. I'm never told that a threshold with a value is confirmed unless it was seen in every category that it covers.
8. Every undocumented edge that was found, and isn't part of a slope, is in the tests that I'm given.

## Other rules
- A step in a category is a move to the next in declared order.
- A budget that's too small for the promised probes is refused before any call. One that's only too small to check every category isn't.
- The whole budget is spent, unless the space has fewer points. No point is probed twice.
- The promised probes come first, with each other integer in the middle of what the threshold's conditions allow, and each other category at the first that they allow.
- Once a threshold with a value has a pair, it's tried in each other category that it covers. That gets up to half of the probes until it's done, a threshold at a time.
- A threshold whose conditions no point meets is refused, and so is one with a value and a condition on its own input.
- A condition doesn't document the changes at its own ends.
- A change near a threshold is only a shift if the threshold itself makes no difference with the same other inputs. Otherwise it's a second, undocumented change. If the budget ran out before that was tried, it goes with the other pairs at the same value, and is undocumented if none of them is a shift.
- A change near several missing thresholds goes to the nearest, or on a tie to the first in the plan.
- A threshold that's out of range can be shifted.
- `depends_on` doesn't excuse a shift of another threshold on the same input.
- A threshold that's both shifted and missing for a category is reported as shifted.
- Each category is judged by itself. A threshold that's missing only for a combination of categories isn't flagged.
- A threshold is only missing for a category if one of its pairs was tried again with just that category changed. Another input may only be hiding it, as length does a weight band for a parcel that's too long. So the search keeps trying it in that category with other values, and looks for it shifted too. If it's still hidden there when the budget runs out, the verdict is `:missing_for`.
- A threshold is only `:unchecked_for` some categories if it would otherwise be confirmed. So a `:missing_for` leaves out the categories that weren't tried.
- The changes in an input from one outcome to another are a slope if they lie at more than five values with the same categories, and other inputs move them. That is, changes between those two outcomes also divide the other integer inputs into more than five parts, not counting changes at a threshold's value. So a row of straight bands isn't a slope.
- Undocumented pairs are grouped by their input and its value. But a slope is one finding, if it has undocumented pairs at more than five values with the same categories.
- A slope that passes a threshold is only a shift if most of its pairs within `max_shift` of it lie at one value.
- A change that wasn't narrowed down to a pair counts as seen, for rule 5. If two probes differ and no threshold could account for that, they are `unlocated`, and the report doesn't agree.
- Two probes that aren't neighbors get the benefit of the doubt if a threshold lies between them and both meet its conditions. They also get it if one lies between them, whatever its conditions on other inputs, and only one of the two meets some threshold's condition.
- Only the first unlocated change is given, and only if there's no undocumented pair and no shift. It isn't a pair, so it isn't among the examples.
- Asking a point for an input that wasn't declared, or as the wrong kind, panics.
