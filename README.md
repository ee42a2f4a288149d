# edges
This package finds where a function's answer changes, and compares that with its documentation.

Shipping bands, age limits and size checks usually go wrong by exactly one. You give the ranges of a function's inputs, and the thresholds or the table that its documentation claims. The package calls the function at many points, and each call is a *probe*. You get *pairs* of neighboring points whose answers differ, to keep as tests, and a flag for each threshold that's shifted, undocumented or never observed.

## A first run
In your project, run `stet add DIR local/edges`, where DIR is this folder. Then save this program as fares.stet, and run `stet run fares.stet`.

```stet
import local/edges { Input, Plan, Threshold }

// The leaflet says that children under 12 pay half, and that people ride free from 65.
fn fare(age: Int, line: Str) -> Text {
  if age < 3 or age >= 65 { return "free" }
  is_child = if line == "ferry" { age <= 12 } else { age < 12 }
  if is_child { "half" } else { "full" }
}

fn main() {
  plan = Plan {
    inputs: [Input.integer("age", 0, 120), Input.category("line", ["bus", "ferry"])],
    documented: [Threshold.at_least("age", 12), Threshold.at_least("age", 65)],
  }

  report = edges.explore(plan, point => fare(point.integer("age"), point.category("line")))
  Console.print("{report}")
}
```
```text
shifted by +1 in places: age >= 12
  (age = 12, line = ferry) gives half, but (age = 13, line = ferry) gives full
confirmed: age >= 65
undocumented: age between 2 and 3
  (age = 2, line = bus) gives free, but (age = 3, line = bus) gives half
undocumented: line between bus and ferry
  (age = 12, line = bus) gives full, but (age = 12, line = ferry) gives half
7 pairs from 242 probes, the whole space
```

In a test, write `expect report.agrees()`. To pin the function down, paste the lines that `report.as_tests("fare")` gives, such as `expect fare(11, "bus") == "half"`. There's a larger example in demo/main.stet.

The closure returns an *outcome*, which is a name for the class of your function's output, such as a price band or `"refused"`. It should always give the same outcome for the same point. If it fails, so does `explore`, so catch any failure that should count as an outcome.

## Limits that you'll meet first
- **A report usually comes from a sample.** Unless `report.is_exhaustive`, a tiny special case, such as one value in a million, will probably be missed. If you suspect one, [list a point](#listing-your-own-points) in it.
- **A small budget can make a wrong function agree,** so allow [the advised budget](#the-budget).
- **Rules that must all hold at once may never be seen,** as when a loan needs the right age, income and score. Listing one accepted point helps.
- **An outcome that changes at every step confirms any threshold beside `depends_on`.** A total price confirms a discount from 10 items that really starts at 11. So name the band, and leave out what varies all the time.
- **Each category is judged by itself.** A threshold that's missing only for a combination, such as first class abroad, is confirmed even with every point probed. A row may be confirmed without a probe in each combination. To check those, make the combination one input.
- **A threshold that the table overrides in places is still called shifted.** If entry is from age 16, but your rows say 18 late at night, give the threshold a condition on the hour.

[Rarer limits](#rarer-limits) and the cost of large plans are below.

## Writing a plan
| Field | What it says | Default |
|-|-|-|
| `inputs` | Each is `Input.integer(name, low, high)`, which includes both ends, or `Input.category(name, names)`. | |
| `documented` | These thresholds say where the answer changes. | none |
| `rows` | This table says what the answer is. | none |
| `points` | These points are tried first. | none |
| `budget` | This many probes are made, unless the space has fewer points. | 2000 |
| `max_shift` | A change within this many steps of a threshold may be that threshold shifted. | 3 |
| `seed` | The same plan always gives the same report. Another seed samples other points. | 0 |

If a plan makes no sense, `explore` fails before any probe, with `BadInput`, `BadThreshold`, `BadRow`, `ConflictingRows` or `BadPoint`. Print the error to see what's wrong.

### Thresholds
| The documentation says | Write |
|-|-|
| From 18, or under 18 | `Threshold.at_least("age", 18)` |
| Up to 2000, or over 2000 | `Threshold.at_most("grams", 2000)` |
| It depends on the zone | `Threshold.depends_on("zone")`, which allows any change in that input |
| …but only at home | `.when("zone", ["home"])`, after any of those |
| …but only for ages 18 to 64 | `.when_between("age", 18, 64)` |

A condition only says where a threshold holds. If the answer also changes at the condition's own ends, here at ages 18 and 65, those need thresholds too, and a `when` usually needs a `depends_on`. For a limit on a sum, such as length plus girth, make the sum an input and work out one of its parts in the closure.

### Checking a table
A threshold is confirmed even if two fares are swapped. A row says what the answer is at every point that meets its conditions. In the first program, add `Row` to the import, and use this plan:

```stet
plan = Plan {
  inputs: [Input.integer("age", 0, 120), Input.category("line", ["bus", "ferry"])],
  rows: [
    Row.gives("free").when_between("age", 0, 2),
    Row.gives("half").when_between("age", 3, 11),
    Row.gives("full").when_between("age", 12, 64),
    Row.gives("free").when_between("age", 65, 120),
  ],
}
```
```text
contradicted at 1 of 106 probes: full when age is 12 to 64
  (age = 12, line = ferry) gives half
rows confirmed: 3 of 4
undocumented: age between 12 and 13
  (age = 12, line = ferry) gives half, but (age = 13, line = ferry) gives full
undocumented: line between bus and ferry
  (age = 12, line = bus) gives full, but (age = 12, line = ferry) gives half
7 pairs from 242 probes, the whole space
```

Rows may leave gaps, and may overlap if their outcomes are equal. A change between two rows with different outcomes needs no threshold, but one with a point in a gap does. `as_tests` expects the table's outcome wherever it states one, so here it has `expect fare(12, "ferry") == "full"`, which fails until the bug is mended.

### Listing your own points
If a customer queries a price, put that order in the plan. A point gives one declared value for every input, by name and in any order. It's tried before other probes, and the search then walks out from it to find where its outcome ends.

```stet
import local/edges { Input, Plan }

// An old offer was left on in one zone.
fn price(grams: Int, zone: Str) -> Text {
  if 990 <= grams <= 1000 and zone == "europe" { "offer" } else { "normal" }
}

fn main() {
  plan = Plan {
    inputs: [Input.integer("grams", 1, 30_000), Input.category("zone", ["home", "europe"])],
    points: [
      [:integer("grams", 995), :category("zone", "europe")],
      [:category("zone", "home"), :integer("grams", 12_500)],
    ],
  }

  report = edges.explore(plan, point => price(point.integer("grams"), point.category("zone")))
  Console.print("{report}")
}
```
```text
undocumented: grams between 989 and 990
  (grams = 989, zone = europe) gives normal, but (grams = 990, zone = europe) gives offer
undocumented: grams between 1000 and 1001
  (grams = 1000, zone = europe) gives offer, but (grams = 1001, zone = europe) gives normal
undocumented: zone between home and europe
  (grams = 990, zone = home) gives normal, but (grams = 990, zone = europe) gives offer
10 pairs from 2,000 probes, a sample of the space
```

## The budget
Add up the sums below, and raise the budget if they come to more than the default of 2,000. **They are reasons to raise the default, and not to lower it.** With no categories the thresholds' sum comes to nothing, though the search still needs probes.

| For each | Allow |
|-|-|
| Threshold | 4 for each category, counting those of all the inputs. Allow more if other inputs often hide the threshold. |
| Row | 4 for each `when_between`, or 1 if it has none. Add 4 for each category that it covers after the first, counting only the input in which it covers the most. |
| Border, where one step leads from a row into one with another outcome | 4 for each category of the row that covers fewer, or 4 if there are no categories. |
| Listed point | 30 for each digit, once you've written down how many values each input has. |

So six thresholds in 40 zones come to 960. With 30,000 weights and 40 zones there are 5 + 2 digits, so each listed point adds 210.

`explore` only fails with `BudgetTooSmall` if the budget can't cover the first probes of each threshold, row and point. That takes far fewer, so a budget that's accepted may still be too small.

## Reading a report
`report.pairs` has every pair that was found, and `report.examples()` has a few for each finding. A pair has a `lower` and an `upper` probe, each with a `point` and an `outcome`.

`report.checks` has a verdict for each threshold, and `report.rows` has one for each row. A row's *ends* are the least and greatest values that it allows, of each integer input that it has a condition on.

| Verdict | Meaning |
|-|-|
| `:confirmed` | None of the others applies. |
| `:shifted(shifts)` | For at least some values of the other inputs, the answer changes near the threshold instead. |
| `:missing_for(categories)` | The threshold was seen, but never in these categories. Another input may be hiding it there, so try a larger budget. If it's intended, add a `when`. |
| `:never_observed` | No change was seen at the threshold. |
| `:out_of_range` | One side of the threshold is outside the input's range, so widen the range. |
| `:contradicted(probes)` | These probes met the row and gave another outcome. No threshold excuses that. |
| `:unchecked_for(categories)` | The budget ran out before the threshold, or each end of the row, was tried in these categories. |

A report agrees if every verdict is `:confirmed`, and these three hold nothing:
- `undocumented` groups the pairs that neither a threshold nor the table accounts for. Each value of an input is a finding of its own. But a *slope*, which is a boundary that other inputs move, is one finding for each input, and only its two ends become examples.
- `unlocated` has two probes that differ with nothing documented between them, if the budget ran out before the search found the place.
- `unchecked_points` has each listed point whose outcome no row states and no pair has, unless every call gave that one. That can happen to a right function too, so raise the budget.

## Rarer limits
- A pair only joins categories that are next to each other in their list, so their order decides which pairs you get.
- A mistake along only part of a border can be missed. Below the advised budget, a report can agree before every border was tried.
- Two listed offers can be reported as one, if the gap between them is narrower than they are and no call lands in it.
- Two distant probes that differ get the benefit of the doubt if a threshold, or the end of a row's condition, lies between them, even where that isn't the reason. So a report can agree on a few dozen probes after seeing a wrong answer. Below the advised budget, it can agree though a listed point got an offer that's documented for another zone.
- A threshold that's out of range can still be shifted. With ages from 0, `at_least("age", 0)` takes an unrelated change at 3 for a shift of +3.
- A grid of straight edges is taken for a slope, and so is a straight edge with the same outcomes as a slope. Few of those edges become tests, so explore one input at a time, give the outcomes different names, or use `report.pairs`.
- Beside a slope, a threshold can be confirmed though it's wrong for less than three of the slope's steps, or where the sample is thin. A right one can be called shifted if the slope bends sharply there, or on a budget of a few hundred. To be sure, make the sum an input.

A million probes of a cheap function take a few seconds, but some plans cost more:
- Each pair takes 1 to 2 KB. Six inputs whose answer changed at every step gave 5.4 million pairs from a million probes, in 20 s and 6.6 GB.
- A threshold for each of thousands of categories is costly. 5,000 took 450 MB.
- A table's time grows with rows × probes. On the advised budget, 5,000 rows took 2 s, and 20,000 took 55 s.
- Declare a large category last. 1,200 rows over 10,000 ZIP codes took 2 s that way, and 14 s with it first.

## What's proved
These hold for any plan and any closure. They're about the calls that were made, and say nothing of the points that weren't probed. The claims are on `explore` in edges.stet, on `Pair` and `Point`, and in proved.stet, and promises.stet defines their words.

**Calls**
- Your closure is never called more often than the budget allows, and a plan is only refused before the first call.
- `point.integer` and `point.category` give the value of the input that you name, which is one that you declared.
- If you get a report, each threshold's value was tried with both its sides, each row at its ends and just outside them, and each listed point with its neighbors in each integer input, where the ranges allow. Those probes meet the threshold's or row's conditions on the other inputs.
- You never get a report if the table states two outcomes for one point, or a listed point doesn't give just one declared value for each input.
- A budget is never refused if it has three probes for each threshold, four for each of a row's conditions, and one for a row that has none. For each listed point, add one probe, and two for each integer input.

**Pairs**
- Each pair in a report differs by one step in exactly one input, and has two different outcomes, which your closure returned there. Any two such calls are in `report.pairs`.
- The two probes in `report.unlocated` are real calls with different outcomes.

**Verdicts.** A threshold *mentions* a pair if it says that the answer changes on that step, and both points meet its conditions.
- Each threshold has a check with just the pairs that it mentions, and is only confirmed if there are some. One with a value needs a pair in every category that it covers. If it has none in a category where one of its pairs was tried again, it isn't passed off as `:unchecked_for`.
- Each row is contradicted by just the calls that met it and gave another outcome. It's only confirmed if it was tried in every category that it covers, at each of its ends.
- No line that `as_tests` chooses expects an outcome that a row rules out.

**If a report agrees**
- Every pair is mentioned by a threshold, or the table gives its two points different outcomes. Every threshold mentions some pair, and no call contradicted a row.
- Any two calls that differ have something documented between them: the start or end of a row's condition, a threshold's value, or a change in a `depends_on` input. A threshold only counts if both calls meet its conditions on other inputs, or some threshold has a condition that just one of them meets. That may not be the real reason that they differ.
- Each listed point gave an outcome that a row states or a pair has, or else every call gave the same one.

That no probe leaves the declared ranges is checked on every call, and it's only tested that the search never trips that check. The compiler checks that `explore` reads nothing outside its arguments, such as a clock.

## What's only tested
The rest is tested on examples and generated plans, much of it against slow, plain models in tests/:
- The constructors, such as `Threshold.at_least`, store what you give them. The proofs start from the plan's fields.
- A sound plan is accepted, and any other is refused with the right error.
- Right documentation agrees, given enough budget, and a report only agrees if every verdict is `:confirmed`.
- The advised budget finds an off-by-one in just one category, at a threshold or all along a border, and finds the edges around each listed point.
- Each threshold and row gets the right verdict and categories, even beside a slope, and `unlocated` and `unchecked_points` have what they should.
- Pairs are grouped rightly, and `as_tests` has each contradicted row, and each undocumented edge that isn't part of a slope.
- The search ends without a panic, tries the listed points first, probes no point twice, and gives the same report for the same plan.
- The counts, `is_exhaustive`, `pair.input()` and all of the printed text are right, including that of `as_tests`.
