# edges
Finds where a function's answer changes, and compares that with what its documentation says.

Shipping bands, age limits and size checks usually go wrong by exactly one. You give the ranges of a function's inputs, a way to classify its outputs, and the thresholds that the documentation claims. The package samples the space, narrows in between samples that differ, and follows each boundary as the other inputs vary. You get neighboring pairs of inputs to keep as tests, and a flag for each threshold that's shifted, undocumented or never observed. Give it your published table, and it checks the answers themselves too. If you suspect particular inputs, list them, and it tries those first.

## A first run
Add the package with `stet add DIR local/edges`, where DIR is this folder.

```stet
import local/edges { Input, Plan, Threshold }

// The leaflet says that children under 12 pay half, and that people ride free from 65.
fn fare(age: Int, line: Str) -> Text {
  if age < 3 or age >= 65 { return "free" }
  is_child = if line == "ferry" { age <= 12 } else { age < 12 }
  if is_child { "half" } else { "full" }
}

fn main() {
  plan = Plan {
    inputs: [Input.integer("age", 0, 120), Input.category("line", ["bus", "ferry"])],
    documented: [Threshold.at_least("age", 12), Threshold.at_least("age", 65)],
  }

  report = edges.explore(plan, point => fare(point.integer("age"), point.category("line")))
  Console.print("{report}")
}
```
```text
shifted by +1 in places: age >= 12
  (age = 12, line = ferry) gives half, but (age = 13, line = ferry) gives full
confirmed: age >= 65
undocumented: age between 2 and 3
  (age = 2, line = bus) gives free, but (age = 3, line = bus) gives half
undocumented: line between bus and ferry
  (age = 12, line = bus) gives full, but (age = 12, line = ferry) gives half
7 pairs from 242 probes, the whole space
```

In a test, write `expect report.agrees()`. To pin the function down, `report.as_tests("fare")` gives lines to paste:

```stet
expect fare(11, "bus") == "half"
expect fare(12, "bus") == "full"
```

demo/main.stet checks shipping prices in a space of 18 trillion points, with 2,000 probes.

## Describing a function
The closure calls your function and returns a name for the class of its output, such as a price band or `"refused"`. Two outputs are the same outcome if their names are equal, so leave out what varies all the time. It should give the same answer whenever it's given the same point. If it fails, so does `explore`, so catch any failure that should count as an outcome.

| In a Plan | What it says | Default |
|-|-|-|
| `inputs` | Each is `Input.integer(name, low, high)`, which includes both ends, or `Input.category(name, names)`. A step in a category is a move to the next name in its list. | |
| `documented` | The thresholds, as below | none |
| `rows` | The table, as in the next section | none |
| `points` | Points of your own to try first, as in [Listing your own points](#listing-your-own-points) | none |
| `budget` | The most calls to make. If the whole space fits, every point is probed. | 2000 |
| `max_shift` | How many steps from a threshold a change may be, and still count as that threshold shifted | 3 |
| `seed` | The same plan always gives the same report. Another seed samples other points. | 0 |

| The documentation says | Write |
|-|-|
| From 18, or under 18 | `Threshold.at_least("age", 18)` |
| Up to 2000, or over 2000 | `Threshold.at_most("grams", 2000)` |
| It depends on the zone | `Threshold.depends_on("zone")`, which allows any change in that input |
| …but only at home | `.when("zone", ["home"])`, after any of those |
| …but only for ages 18 to 64 | `.when_between("age", 18, 64)` |

A condition only says where a threshold holds. If the answer also changes at the condition's own ends, as it does at ages 18 and 65 for a rule that's only for ages 18 to 64, those need thresholds too, and a `when` usually needs a `depends_on`.

For a limit on a sum, such as length plus girth, make the sum an input and work out one of its parts in the closure.

Before any probe, `explore` fails with `BadInput` or `BadThreshold` if the plan makes no sense, and with `BudgetTooSmall` if the budget can't try every threshold. Three probes for each are always enough for that.

To confirm a threshold with a value, the search has to see it in every category that it covers. That takes two probes each, and gets up to half of the budget. So allow about **4 × thresholds × categories**, adding up the categories of all the inputs. Six thresholds in 40 zones need about 1,000 probes, and the default budget is enough for 80 zones. Allow more if other inputs hide a threshold in many categories.

## Checking a table
A threshold says where the answer changes, so it's confirmed even if two fares are swapped. A row says what the answer is, at every point that meets its conditions. It takes the same conditions as a threshold, and thresholds are optional. For the `fare` above:

```stet
plan = Plan {
  inputs: [Input.integer("age", 0, 120), Input.category("line", ["bus", "ferry"])],
  rows: [
    Row.gives("free").when_between("age", 0, 2),
    Row.gives("half").when_between("age", 3, 11),
    Row.gives("full").when_between("age", 12, 64),
    Row.gives("free").when_between("age", 65, 120),
  ],
}
```
```text
contradicted at 1 of 106 probes: full when age is 12 to 64
  (age = 12, line = ferry) gives half
rows confirmed: 3 of 4
undocumented: age between 12 and 13
  (age = 12, line = ferry) gives half, but (age = 13, line = ferry) gives full
undocumented: line between bus and ferry
  (age = 12, line = bus) gives full, but (age = 12, line = ferry) gives half
7 pairs from 242 probes, the whole space
```

Rows may leave gaps, and may overlap if their outcomes are equal. Before any probe, `explore` fails with `BadRow` if a row's conditions make no sense, and with `ConflictingRows` if some point meets two rows with different outcomes.

A row's *ends* are the least and greatest values that it allows, of each integer input that it has a condition on. `report.rows` has a verdict for each row, and the report only agrees if all are confirmed:

| Verdict | Meaning |
|-|-|
| `:contradicted(probes)` | These probes met the row and gave another outcome. No threshold excuses that. |
| `:confirmed` | None did, and each end was tried in every category that the row covers. A row without ends needs one probe in each. |
| `:unchecked_for(categories)` | None did, but the budget ran out before it was checked in these categories, so raise the budget. |

A change between two rows with different outcomes needs no threshold, but one with a point in a gap does. `examples()` gains a pair for each edge that only the table documents, which `report.table_edges` lists. `as_tests` expects the table's outcome wherever it states one, and has a line for each contradicted row. So here it has `expect fare(12, "ferry") == "full"`, which fails until the bug is mended.

**The budget.** Each end is always tried, and so is the value just outside it. That takes up to four probes for each `when_between`, or one for a row that has none, and `explore` fails with `BudgetTooSmall` if they don't fit. Checking another category takes two more. So for each row, allow **4 for each `when_between`, and 4 for each category that it covers after the first**, counting only the input in which it covers the most. A row without a `when_between` needs 1 more.

Two rows *border* each other if their outcomes differ, and one step leads from one into the other. A row's end may border several rows, and be off by one beside just one of them, so each border is then tried on both sides, in every category. For each border, add **4 for each category of the row that covers fewer**, or 4 if there are no categories. Then add what any thresholds need. Five weight bands with a length limit, and two rows that refuse the rest, have ten borders. If all cover 40 zones, that comes to 1,140 + 1,600.

Less usually does, since many of those probes are shared. The default budget is enough for that table, and for one with five bands of its own for each zone, which has 202 rows.

## Listing your own points
A sample will probably miss a leftover offer for 990 to 1000 g in one zone. If a customer queries a price, put that order in the plan. A point gives a value for every input, by name and in any order:

```stet
plan = Plan {
  inputs: [Input.integer("grams", 1, 30_000), Input.category("zone", ["home", "europe"])],
  points: [
    [:integer("grams", 995), :category("zone", "europe")],
    [:category("zone", "home"), :integer("grams", 12_500)],
  ],
}
```
```text
undocumented: grams between 989 and 990
  (grams = 989, zone = europe) gives normal, but (grams = 990, zone = europe) gives offer
undocumented: grams between 1000 and 1001
  (grams = 1000, zone = europe) gives offer, but (grams = 1001, zone = europe) gives normal
undocumented: zone between home and europe
  (grams = 990, zone = home) gives normal, but (grams = 990, zone = europe) gives offer
10 pairs from 2,000 probes, a sample of the space
```

Your points are tried before any other probe, in the order listed. Each is followed by its neighbors: for each integer input, one below and then one above, where the range allows. None is tried twice. Their answers count like any others, and the search narrows down the changes that they reveal. It walks out from each point along every input, in steps that double, to find where that point's outcome ends.

Before any probe, `explore` fails with `BadPoint` if a point leaves an input out, gives one twice, names an unknown one, or gives the wrong kind of value. It does the same for a number that's out of range, or a category that you didn't declare. The error has the `input`, and the point's `place` in your list, counting from 1. Each point is a `List<InputValue>`, if you'd rather build them in code.

**The budget.** A point takes up to one probe, and two for each integer input. `explore` fails with `BudgetTooSmall` if those don't fit beside the probes for the thresholds and rows. Narrowing takes more, so allow **30 × points × digits**, and add what any thresholds and rows need. For the digits, write down how many values each input has, and count the digits of all those numbers. So 30,000 weights and 40 zones have 5 + 2, which is 210 probes for each point. That's enough for an offer of any size at every point. Less often does: with four inputs and 40 zones, the default budget found both ends of an offer at the last of 201 orders, for each of 50 seeds.

## Reading a report
`report.pairs` has every pair that was found, and `report.examples()` a few for each finding. A pair has a `lower` and an `upper` probe, each with a `point` and an `outcome`. `report.undocumented` groups the pairs that neither a threshold nor the table accounts for. Each value of an input is a finding of its own, with its pairs in `examples()` and `as_tests`, so stripes such as `n % 2` make a long report. But a boundary that other inputs move, such as a limit on a sum, is a slope. That's one finding for each input, and only its two ends are kept.

`report.checks` has a verdict for each threshold:

| Verdict | Meaning |
|-|-|
| `:confirmed` | The answer changes just there, and none of the below applies. A threshold with a value was seen in every category that it covers. |
| `:shifted(shifts)` | For at least some values of the other inputs, it changes nearby instead. Each shift has its `steps` and its `pairs`. |
| `:missing_for(categories)` | It was seen, but never for these categories. In a sample, another input may still be hiding it there, so try a larger budget. If it's intended, add a `when`. |
| `:unchecked_for(categories)` | It was seen, but the budget ran out before it was checked in these categories, so raise the budget. The printed report names the first five. |
| `:never_observed` | No change was seen there. |
| `:out_of_range` | One of its sides is outside the input's range, so widen the range. |

If the budget ran out before a change was narrowed down, `report.unlocated` may have two probes that differ with nothing documented between them. The report then doesn't agree. Raise the budget to find the place.

Nor does it agree if a point that you listed gave an outcome that no row states and no pair has, unless every call gave that one. Those points are in `report.unchecked_points`, and the first five are printed under `not checked, as the budget was too small`. That can happen to a right function too, so raise the budget.

## Limits
- Unless `report.is_exhaustive`, the report comes from a sample. An undocumented special case in a tiny part of a large space, such as one value in a million, will probably be missed unless you list a point in it.
- A gap between two offers that no call lands in can be missed, even if you list a point in each, and they're then reported as one. That takes a gap that's narrower than the offers. If you suspect one, list a point in it too.
- Each category is judged by itself. A threshold that's missing only for a combination, such as first class abroad, is confirmed, even with every point probed. To check those, make the combination one input.
- The same goes for a row, which may be confirmed without a probe in every combination of its categories. But any probe that breaks it is reported.
- A row is confirmed once its ends are checked, so on less than the advised budget a report can agree before every border was tried. And a border may get just one probe on each side in each category, so a mistake along only part of it can be missed.
- A pair only joins categories that are next to each other in their list, so the order decides which pairs you get.
- Two distant probes that differ get the benefit of the doubt if a threshold lies between them, even where that isn't the real reason. If only one of them meets some condition, the threshold needn't even hold there. They also get it if any row's condition starts or stops between them, even in a gap of the table. On a budget of a few dozen probes, a report can agree because of that. With one row, "free" at home, a budget of 2 to 5 can agree after seeing "paid" in europe.
- A listed point only gets that benefit of the doubt if a row or a pair has its outcome too. So on less than the advised budget, a report can agree though your point got an offer that's documented for another zone. Allow that budget, or give the table, since a row is contradicted without any narrowing.
- A threshold that's out of range can still be shifted, so that `< 200` is caught where the limit and the range both end at 200. But with ages from 0, `at_least("age", 0)` takes an unrelated change at 3 for a shift of +3.
- A slope is told by its two outcomes: they meet at more than five values of an input, and also divide the other integer inputs into more than five parts. So a grid of straight edges, such as a check on two bytes at once, is taken for a slope, and a straight edge is folded into a slope that has the same outcomes. To keep those edges, explore one input at a time, give the outcomes different names, or use `report.pairs`.
- A slope that passes a threshold can't always be told from a shift. It's a shift where it runs straight: as another input moves, it stays at one value for as long as it then takes to change value three times. It's also one if most of its pairs near the threshold lie at one value. So a threshold can still be confirmed if it's only wrong for a stretch that's shorter than three of the slope's steps, or if a sample has too few pairs there that share their other inputs. And a right one can be called shifted if the slope bends sharply beside it, or on a budget of a few hundred. To be sure, make the sum an input.

A million probes of a cheap function take a few seconds, unless they find a great many pairs. Each pair takes 1 to 2 KB, or more with dozens of inputs, and there can be several pairs for each probe. Six inputs whose answer changed at every step gave 5.4 million pairs from a million probes, in 20 s and 6.6 GB. Ten thresholds over a million categories took 7 s and 1.4 GB.

Each probe is compared with each row, so a table's time grows with rows × probes. 200 rows with a million probes took 5 s. On the budget above, 5,000 rows took 2 s, and 20,000 took 55 s. A list of 10,000 points, on its budget of 3.6 million probes, took 5 s.

## What's proved
These hold for any plan and any closure. They're about the calls that were made, and say nothing of the points that weren't probed. The claims are on `explore` in edges.stet, on `Pair` and `Point`, and in proved.stet, and promises.stet defines their words.

**Calls**
- Your closure is never called more often than the budget allows.
- `point.integer` and `point.category` give the value of the input that you name, and that value is one that you declared for it.
- Whenever a report is returned, each threshold with a value has been tried at that value and on both sides, where the range allows. Those probes meet its conditions, and differ in no other input.
- Each row has been tried too, at each end and just outside it, where the range allows. Those probes meet its conditions on the other inputs.
- Each point that you listed has been tried too, with just the values that you gave. So have its neighbors in each integer input, where the range allows. Finding the edges around it is only tested.
- You never get a report if a listed point leaves an input out, gives one twice, or has a name or value that you didn't declare.
- A plan is only refused before the first call.
- A budget is never refused if it has three probes for each threshold, four for each of a row's conditions, and one for a row that has none. For each listed point, add one probe, and two for each integer input.

**Pairs**
- Each pair differs by one step in exactly one input, and has two different outcomes, which your closure returned at those points. That covers `report.pairs`, and the pairs in checks, shifts, boundaries, `table_edges` and `examples()`.
- Any two calls that are a step apart and have different outcomes are in `report.pairs`.
- The two probes in `report.unlocated` are real calls with different outcomes.

**Being told that the documentation is right.** A threshold *mentions* a pair if it says that the answer changes on that step, and both points meet its conditions.
- If `report.agrees()`, every pair is documented: a threshold mentions it, or the table gives its two points different outcomes. And every threshold mentions some pair.
- If it agrees, any two calls with different outcomes, however far apart, have something documented between them: the start or end of a row's condition, a threshold's value, or a change in a `depends_on` input. That may not be the real reason that they differ, so a report can agree after a call hit a special case. See [Limits](#limits).
- A threshold only counts for that if both calls meet its conditions on other inputs, or if some threshold has a condition that just one of them meets.
- If it agrees, each point that you listed gave an outcome that a row states or a pair has, or else every call gave the same one.
- Each check has just the pairs that its threshold mentions, and is only `:confirmed` if there are some.
- A threshold with a value is only `:confirmed` if it has a pair in every category that it covers, of every categorical input.
- A threshold with a value that went missing isn't passed off as `:unchecked_for`. It went missing if it has no pair in a category that it covers, though one of its pairs was tried again there.

**The table**
- A table that states two outcomes for one point never gets a report.
- Each row has a verdict, in order. It's `:contradicted` just if some call met the row and gave another outcome, and it then holds all of those calls and no others. The report doesn't agree after such a call.
- A row is only `:confirmed` if it was tried in every category that it covers, at each of its ends.
- No line that `as_tests` chooses expects an outcome that a row rules out. Turning those lines into text is only tested.

**Checked, but not by a proof.** That no probe leaves the declared ranges is checked on every call. It's proved that no call gets past that check, and tested that the search never trips it. The compiler checks that `explore` reads no clock, random source or anything else outside its arguments, and it's tested that the same plan gives the same report.

**Only tested,** on examples and on generated plans and functions:
- that a report only agrees if every threshold and row is `:confirmed`. The proofs alone would let it agree with one that's missing or unchecked for some categories
- that right documentation does agree, given enough budget, that a sound plan isn't refused as `BadInput`, `BadThreshold`, `BadRow`, `ConflictingRows` or `BadPoint`, and that one which makes no sense is
- that your points and their neighbors come first and in order, which point and input a `BadPoint` names, which points are in `unchecked_points`, and that the advised budget finds the edges on each side of every point
- that `Input.integer`, `Threshold.at_least`, `Row.gives`, `when_between` and the like store what you give them. The proofs start from the plan's fields
- how much budget it takes to check every category, and that an off-by-one in just one of them is found, at a threshold or all along the border of two rows
- that a shift beside a slope is flagged, and that a slope which only passes a threshold isn't
- that every undocumented edge which isn't part of a slope is in `examples()` and `as_tests`
- which flag a mistake gets, which categories it lists, how pairs are grouped into shifts and boundaries, and which become examples. These are compared with a plain model in tests/judging.tests
- that a row which was checked in full is confirmed, which categories are listed if it wasn't, the order of its contradicting probes, and that `as_tests` has a line for each contradicted row. These are compared with a plain model in tests/any_table.tests
- that no threshold or row could account for an unlocated change, and that a `depends_on` which is limited to part of its own input doesn't excuse distant calls that only differ outside that part
- that no point is probed twice, that the search ends without a panic, how much it finds, each `probe_count`, `is_exhaustive` and `pair.input()`
- all of the printing, including `as_tests`
