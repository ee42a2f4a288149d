# Notes

## Rules that must always hold
1. Each pair that I'm given differs by one step in exactly one input, and my function really gave two different outcomes for it.
2. Each threshold that I claim is tried at its value and on both sides, where the range allows.
3. My function is never called outside the ranges that I declared.
4. My function is never called more often than my budget allows.
5. I'm never told that the documentation is right when a change was seen that it doesn't mention, or when one of its thresholds wasn't seen. Nor am I when a point that I listed gave an outcome that no row states and no reported pair has, while some other call gave a different one.
6. The same description and seed give me the same report.
7. I'm never told that a threshold with a value is confirmed unless it was seen in every category that it covers.
8. Every undocumented edge that was found, and isn't part of a slope, is in the tests that I'm given.
9. If any call gave an outcome that a row rules out, that row is reported as contradicted, and the report doesn't agree. No other row is called contradicted.
10. The tests that I'm given never expect an outcome that my table rules out.
11. Whenever I get a report, every point that I listed has been tried.
12. On the advised budget, an off-by-one all along the border of two rows is flagged, even if it's in just one category.
13. On the advised budget, right documentation agrees, if it's made of rows, listed points and thresholds in plain sight. A threshold that other inputs hide almost everywhere may need more, and so may a `depends_on` whose input rarely matters.

## Other rules
These are the ones that neither SPEC.md nor README.md gives.

### Refusals
- A plan is refused for its first fault, looking at the inputs, the thresholds, each row, conflicts between rows, the points and then the budget.
- A threshold or a row whose conditions no point meets is refused, and so is a threshold with a value and a condition on its own input.
- A conflict names the first row that conflicts with an earlier one, along with that one.
- A bad point's error has its place in the list, counting from 1. It names the input of that point's first faulty value, or else the first input that it leaves out.
- Asking a `Point` for an input that wasn't declared, or as the wrong kind, panics.

### The order of the calls
- The promised probes come first: those of the listed points, then the thresholds', then the rows'. A shared point counts once, and a budget is refused just if it can't cover them all.
- The points go in the order listed. Each is followed by its neighbors, even if it was already tried: for each integer input in declared order, one below and then one above.
- A row without ends is promised one probe.
- A threshold's or row's promised probes hold each other integer in the middle of what its conditions allow, and each other category at the first that they allow. "First" goes by the order in which the last condition on that input names them, or by declared order if there is none.
- Once a threshold with a value has a pair, it's tried in each other category that it covers. That gets up to half of the probes until it's done, a threshold at a time.
- Each row is then tried at its ends in its other categories. After that, each border is tried on both sides, in the middle, in each category where the row hasn't been tried on it yet. With the thresholds' categories, this gets up to three quarters of the probes. A step to the next category makes a border too.
- Up to half of the rest goes to finding the nearest edge on each side of every listed point, and of each neighbor that gave another outcome. Points that seem to lie in something undocumented go first. If any call differs from a listed point, and no known edge lies between them, that change is narrowed down too.

### Verdicts
- A change near a threshold is only a shift if the threshold itself makes no difference with the same other inputs. Otherwise it's a second, undocumented change. If the budget ran out before that was tried, it goes with the other pairs at the same value, and is undocumented if none of them is a shift.
- A change near several missing thresholds goes to the nearest, or on a tie to the first in the plan.
- `depends_on` doesn't excuse another threshold's shift, and the table has no say in a threshold's verdict or in what's a slope.
- A threshold is only missing for a category if one of its pairs was tried again with just that category changed. The search keeps trying it there with other values, and looks for it shifted too, until the budget runs out.
- `:shifted` outranks `:missing_for`, which outranks `:unchecked_for` and leaves out the categories that weren't tried. For a row, `:contradicted` outranks `:unchecked_for`.
- A contradicted row's probes are sorted by their inputs in declared order.
- A pair isn't undocumented if the table states two different outcomes for its two points, even if the function gave others.

### Slopes
- The changes in an input from one outcome to another are a slope if they lie at more than five values with the same categories, and other inputs move them. That is, changes between those two outcomes also divide the other integer inputs into more than five parts, not counting changes at a threshold's value. It's only one finding if its undocumented pairs lie at that many values too.
- A slope that passes a threshold is only a shift at a value where it runs straight, or where most of its pairs within `max_shift` of the threshold lie.
- It runs straight at a value if it stays there, while just one other integer input moves, for as long as it then takes to change value three times. That must hold on each side where the slope goes on, and there must be such a side. The count starts once the boundary has left that value and the thresholds' own.

### Changes that weren't narrowed down
- They count as seen, for rule 5. Only the first is given as `unlocated`, and only if there's no undocumented pair and no shift. It isn't among the examples.
- For the benefit of the doubt, each of a row's conditions counts by itself, even in a gap of the table. One on a category starts or ends at each step into or out of the categories that it names.
- `unchecked_points` has each of its points once, in the order listed, whatever else the report found. A row's outcome counts even if the point doesn't meet that row. A point's neighbors aren't listed points.

### Examples, tests and printing
- The examples have one pair for each edge that only the table documents, after those of the thresholds, and `table_edges` lists them. An edge is an input, its value and the two outcomes that the function gave. If a threshold mentions any of an edge's pairs, that edge gains none.
- The generated tests end with a line for the first probe of each contradicted row, unless they already have that line.
- A printed report names only the first five unchecked points, and the first five categories of an `:unchecked_for`.
