# Notes

## Rules that must always hold
1. Each pair that I'm given differs by one step in exactly one input, and my function really gave two different outcomes for it.
2. Each threshold that I claim is tried at its value and on both sides, where the range allows.
3. My function is never called outside the ranges that I declared.
4. My function is never called more often than my budget allows.
5. I'm never told that the documentation is right when a change was seen that it doesn't mention, or when one of its thresholds wasn't seen.
6. The same description and seed give me the same report.
7. I'm never told that a threshold with a value is confirmed unless it was seen in every category that it covers.
8. Every undocumented edge that was found, and isn't part of a slope, is in the tests that I'm given.
9. If any call gave an outcome that a row rules out, that row is reported as contradicted, and the report doesn't agree. No other row is called contradicted.
10. The tests that I'm given never expect an outcome that my table rules out.
11. Whenever I get a report, every point that I listed has been tried.
12. On the advised budget, an off-by-one all along the border of two rows is flagged, even if it's in just one category.
13. On the advised budget, right documentation agrees, if it's made of rows, listed points and thresholds in plain sight. A threshold that other inputs hide almost everywhere may need more, and so may a `depends_on` whose input rarely matters.
14. I'm never told that the documentation is right when a point that I listed gave an outcome that no row states and no reported pair has, while some other call gave a different one.

## Other rules
- A step in a category is a move to the next in declared order.
- A budget that's too small for the promised probes is refused before any call. One that's only too small to check every category isn't.
- The whole budget is spent, unless the space has fewer points. No point is probed twice.
- The thresholds' promised probes come first after those for my points, with each other integer in the middle of what the threshold's conditions allow, and each other category at the first that they allow. That goes by the order of the last condition on that input, or by declared order if there is none.
- Once a threshold with a value has a pair, it's tried in each other category that it covers. That gets up to half of the probes until it's done, a threshold at a time.
- A threshold whose conditions no point meets is refused, and so is one with a value and a condition on its own input.
- A condition doesn't document the changes at its own ends.
- A change near a threshold is only a shift if the threshold itself makes no difference with the same other inputs. Otherwise it's a second, undocumented change. If the budget ran out before that was tried, it goes with the other pairs at the same value, and is undocumented if none of them is a shift.
- A change near several missing thresholds goes to the nearest, or on a tie to the first in the plan.
- A threshold that's out of range can be shifted.
- `depends_on` doesn't excuse a shift of another threshold on the same input.
- A threshold that's both shifted and missing for a category is reported as shifted.
- Each category is judged by itself. A threshold that's missing only for a combination of categories isn't flagged.
- A threshold is only missing for a category if one of its pairs was tried again with just that category changed. Another input may only be hiding it, as length does a weight band for a parcel that's too long. So the search keeps trying it in that category with other values, and looks for it shifted too. If it's still hidden there when the budget runs out, the verdict is `:missing_for`.
- A threshold is only `:unchecked_for` some categories if it would otherwise be confirmed. So a `:missing_for` leaves out the categories that weren't tried.
- The changes in an input from one outcome to another are a slope if they lie at more than five values with the same categories, and other inputs move them. That is, changes between those two outcomes also divide the other integer inputs into more than five parts, not counting changes at a threshold's value. So a row of straight bands isn't a slope, but a grid of straight edges is, and so is a straight edge between the same outcomes as a slope.
- Undocumented pairs are grouped by their input and its value. But a slope is one finding, if it has undocumented pairs at more than five values with the same categories.
- A slope that passes a threshold is only a shift at a value where it runs straight, or where most of its pairs within `max_shift` of the threshold lie.
- It runs straight at a value if it stays there, while just one other integer input moves, for as long as it then takes to change value three times. That must hold on each side where the slope goes on, and there must be such a side. The count starts once the boundary has left that value and the thresholds' own.
- A change that wasn't narrowed down to a pair counts as seen, for rule 5. If two probes differ and no threshold or row could account for that, they are `unlocated`, and the report doesn't agree.
- Two probes that aren't neighbors get the benefit of the doubt if a threshold lies between them and both meet its conditions. They also get it if one lies between them, whatever its conditions on other inputs, and only one of the two meets some threshold's condition.
- They get it too if a row's condition starts or stops between them, or only one of them meets it, even if one is in a gap of the table. Each condition counts by itself. One on a category starts or stops at each step into or out of the categories that it names.
- Only the first unlocated change is given, and only if there's no undocumented pair and no shift. It isn't a pair, so it isn't among the examples.
- Asking a point for an input that wasn't declared, or as the wrong kind, panics.

## Other rules, for a table
- A row states that every point which meets its conditions has its outcome. Rows may leave gaps, and may overlap if their outcomes are equal.
- A plan is refused before any call if a row's conditions would be refused on a threshold, or if some point meets two rows with different outcomes. The error names the first such row, or else the first row that conflicts with an earlier one, along with that one.
- A row's ends are the least and greatest values that it allows, within range, of each integer input that it has a condition on.
- Each end is a promised probe, and so is the value just outside it, where the range allows. A row without ends is promised one probe. These come after the thresholds' probes, with the other inputs placed in the same way, and a shared point counts once.
- Each row is then tried at its ends in the other categories that it covers. After that, each border is tried on both sides, in the middle, in each category where the row hasn't been tried on it yet. The thresholds' categories go first, and with those this gets up to three quarters of the probes.
- Two rows whose categories are next to each other in their list can border each other too.
- Every probe is compared with every row that it meets. A row is contradicted if any gave another outcome, and no threshold excuses that. The verdict has all such probes, sorted by their inputs in declared order.
- Otherwise a row is confirmed if each end was tried, inside the row, in every category that it covers. A row without ends needs one probe in each. Each category is judged by itself, and the row is `:unchecked_for` those that fall short.
- A report only agrees if every row is confirmed.
- A pair isn't undocumented if the table states two different outcomes for its two points, even if the function gave others. A pair with a point in a gap still needs a threshold.
- The table has no say in a threshold's verdict or in what's a slope. So a pair that it documents can still be a threshold's shift.
- The examples have one pair for each edge that only the table documents, after those of the thresholds. An edge is an input, its value and the two outcomes that the function gave. If a threshold mentions any of an edge's pairs, that edge gains none.
- The generated tests expect the table's outcome wherever it states one, while the pairs keep what the function gave. They end with a line for the first probe of each contradicted row, unless they already have that line.

## Other rules, for listed points
- A point gives one value for every input, by name and in any order: a number for an integer input, and a name for a categorical one.
- A plan is refused before any call if a point leaves an input out, gives one twice, names one that the plan doesn't have, or gives the wrong kind of value.
- It's also refused if a point gives a number that's out of range, or a category that wasn't declared. Trying that point would break rule 3, and skipping it would break rule 11.
- The error has the first such point's place in the list, counting from 1. It names the input of that point's first faulty value, or else the first input that it leaves out. A fault in the inputs, thresholds or rows is reported ahead of it.
- The points are tried before any other probe, in the order listed. Each is followed by its neighbors: for each integer input in declared order, one below and then one above, where the range allows.
- A point that has already been tried isn't tried again, but its neighbors still follow.
- The points and their neighbors are promised probes. So a budget is refused unless it covers them and those of the thresholds and rows, where a shared point counts once.
- Their answers count like any others. Narrowing down the changes around them isn't promised. It gets up to half of the probes that are left by trying thresholds and rows in each category.
- The search looks for the nearest edge on each side of every point, and of each neighbor that gave another outcome. It starts with the points that seem to lie in something undocumented.
- If any call gives another outcome than a listed point, and no known edge lies between them, that change is narrowed down too.
- The points that rule 14 is about are in `unchecked_points`, once each and in the order listed, whatever else the report found. A row states an outcome for that rule even if the point doesn't meet the row. A point's neighbors aren't listed points.
