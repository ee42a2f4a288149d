# Reviews
Each is of the commit that it names. The four bugs below have since been fixed, and a report no longer agrees when a listed point hits an offer that nothing documents. The owner settled the other questions as the package behaves.

## 2027-01-07, of c2b985f
Two bugs, both in narrowing down the changes around listed points. Neither makes a report agree.

### 1. Two listed offers are reported as one long offer
One input, `grams` 1 to 1,000,000, with the default budget and seed, and no thresholds or rows. The function gives "offer" for 99,990 to 100,000 and for 199,990 to 200,000, and else "normal". The points are `grams` = 199,995 and then `grams` = 99,995.

**The right answer** is four undocumented pairs, whose lower values are 99,989, 100,000, 199,989 and 200,000. The ticket and README.md say that the search narrows down the changes that the points reveal. NOTES.md doesn't promise that when the budget is short, but this is 20 times the budget that README.md advises. Either offer alone gets both ends for each of seeds 0 to 49, and so do both if the points are listed in the other order.

**What it did:** it gave two pairs, which read as one offer from 99,990 to 200,000, with no `unlocated` and no hint to raise the budget. `as_tests` pins only those two, so it still passes if every weight between them gets the offer.
```text
undocumented: grams between 99989 and 99990
  (grams = 99989) gives normal, but (grams = 99990) gives offer
undocumented: grams between 200000 and 200001
  (grams = 200000) gives offer, but (grams = 200001) gives normal
2 pairs from 2,000 probes, a sample of the space
```
None of those 50 seeds found all four, and only 12 did with a budget of 20,000. Other round numbers do the same:
- `grams` 1 to 30,000 and `zone` z0 to z39, with offers in z17 for 990 to 1000 and 1990 to 2000, and the points 1995 and then 995 in z17. Seed 0 has no pair at 1000 or 1989, and 36 of 50 seeds miss an edge. None does in the other order.
- Nine offers in 1 to 1,000,000, from 99,990 to 100,000 and then every 100,000, each with a point at its middle. No seed finds all 18 edges, in rising or falling order. In rising order seed 0 finds four, so six offers whose points gave "offer" aren't in the report or the tests at all.

### 2. The budget that README.md advises for points is too small with one input
Case 3 of the ticket: `grams` 1 to 1,000,000, "offer" from 777,770 to 777,790, and the point 777,777. README.md says to allow about 50 × points × inputs for narrowing, so set `budget: 50`.

**The right answer** is both ends, as with the default budget, or else advice that's enough for them.

**What it did:** none of 50 seeds found both, and none did with 75. Seed 0 prints only the pair at 777,769, with no hint to raise the budget. A budget of 100 was enough. Longer lists fall short too: with 40 or 100 points, each in an offer of 11 g at a random place, the advised budget missed a third of the edges, and no seed found them all. With four inputs it was enough to flag each of 50 offers.

### For the owner to decide
README.md's limits give the first four, and tickets chose to keep the second and third. I tried each, and each could hurt a user.
- **A report can agree though a listed point hit an offer.** With `postage_plan` from tests/offers.tests, 200 other orders and the default budget, 41 of 50 seeds agree. None does with 100 orders, or on the advised budget. The plan is accepted, and nothing says that its budget was short. This is the very order that the user asked about.
- **A rule that's missing for a combination is confirmed.** If children pay half except in first class abroad, `age >= 12` with `depends_on` for the class and the zone agrees, with all 484 points probed.
- **A tiny budget can agree after seeing an answer that nothing documents.** With one row, "free" at home, a budget of 3 agrees, though europe gives "paid".
- **A grid of straight edges loses most of its tests.** For two bytes that must each lie in an even block of 16, all 30 edges are found, and there are 8 examples.
- **Thousands of thresholds take gigabytes,** which README.md doesn't say. With one for each ZIP code and 8 probes for each, 2,500 took 1 s and 240 MB, and 10,000 took 25 s and 3.7 GB. A row for each of 40,000 ZIP codes took 60 s, where the same table as nine rows took a moment.

### What I tried that held
- 18,000 generated tariffs, by thresholds or by a table. Each right one agreed. None agreed with an off-by-one in one zone, or with an offer at a listed point on the advised budget.
- 200,000 odd plans: no inputs, the ends of Int, empty names, repeated conditions and points, a budget of 0 and a huge `max_shift`. None panicked or probed a point twice, and each report spent its budget or covered the space.
- An off-by-one in a table for just one zone and class of 40 × 6 was flagged for each of 50 seeds.
- `as_tests` compiled and passed with the least and greatest Int, and with quotes, braces, control characters and emoji in names and outcomes.

## 2027-01-07, of 37a1be1
This one left listed points alone, and looked at rules that hide or cross each other. It found two bugs. In both, a report agrees though the function is off by one.

### 1. A table agrees with an off-by-one in one zone, once another input's range is wider
Inputs: `grams` 1 to 30,000, `length` 1 to 300, and `zone` z0 to z39. The budget and seed are the default, and there are no thresholds. Seven rows each cover all of the zones, in this order:
- "refused" for `length` 121 to 300, and "refused" for `grams` 20,001 to 30,000.
- "band 1" to "band 5" for `grams` 1 to 500, 501 to 2000, 2001 to 5000, 5001 to 10,000 and 10,001 to 20,000, each with `length` 1 to 120.

The function does that, except that z31 still gives "band 5" at 20,001 g, for lengths up to 120.

**The right answer** is that the second row is contradicted, and the report doesn't agree. It's the mistake in case 5 of the ticket on tables, with a smaller table. README.md advises a budget of 1,140 for it, and says that it's tested that an off-by-one in just one category is found. Each of seeds 0 to 49 does flag it if `length` and the first row end at 240, or if the limits are given as thresholds.

**What it did:** it agreed, as did 47 of those 50 seeds.
```text
rows confirmed: 7 of 7
310 pairs from 2,000 probes, a sample of the space
```
- 47 seeds also agree if `length` ends at 241, on a budget of 1,140, or if z31 takes a whole 500 g too much. 18 do if it takes 5 kg too much.
- With the mistake in each zone in turn, seed 0 agrees for 39 of the 40.
- No seed agrees on a budget of 3,000, or if the second row is limited to `length` 1 to 120.

### 2. A documented slope hides a shift, with every point probed
Inputs: `length` 1 to 150 and `width` 1 to 100, with a budget of 15,000. Thresholds: `at_most("length", 120)`, and `depends_on` for each input, to allow for a limit on their sum. The function gives "accepted" if `length` is at most 120 and `length + width` is at most 170, and else "refused". But for widths over 30, it has 119 for 120.

**The right answer** is `shifted by -1 in places: length <= 120`. Parcels of length 120 are wrongly refused at each width from 31 to 50, and `report.pairs` shows it. README.md calls a threshold shifted if it changes nearby "for at least some values of the other inputs", and NOTES.md says that `depends_on` doesn't excuse a shift. That's the verdict if the function has no limit on the sum, or if the mistake is for widths over 24.

**What it did:** it printed `confirmed: length <= 120`, and agreed. So did all 50 seeds on the default budget. No line of `as_tests` is at a length of 119.

NOTES.md's rule for a slope that passes a threshold may be meant to allow this. But README.md's limits only say that a straight edge is folded into a slope, and not that a wrong threshold can then be confirmed. The question on slopes that the owner settled was only about which tests are kept.

### For the owner to decide
- **A right threshold beside a right table can be called shifted,** as NOTES.md allows. Take `age` 0 to 120 and `hour` 0 to 23, with entry from age 16, but from 18 at hours 22 and 23. Four rows say just that, and all are confirmed with every point probed. But `at_least("age", 16)` is `shifted by +2 in places`, so the report doesn't agree.
- **A price for each unit confirms any threshold.** With `n` 1 to 100, `at_least("n", 10)` and `depends_on("n")`, a total whose discount starts at 11 agrees. README.md says to leave out what varies all the time, but not that the report would agree.
- **Rules that must all hold at once may never be seen.** A loan needs an age of 18 to 70 (of 0 to 120), an income from 30,000 and an amount of 1,000 to 50,000 (each of 0 to a million), a score from 650 (of 300 to 850), a debt up to 40 (of 0 to 100) and no defaults (of 0 to 10). With those eight thresholds and a right function, 29 of 50 seeds agree, and 14 find no pair at all. All agree if one accepted loan is listed as a point, which README.md doesn't suggest.
- **The order of the inputs can cost ten times the time.** Take 40,000 ZIP codes in eight zones, a row for each zone and each of 150 weight bands, and a budget of 5,000. That took 5 s with `grams` declared first, and 54 s with the ZIP code first.

### What I tried that held
- The 202 rows of the ticket on tables, and the same tariff as thresholds, also with `length` up to 300 or `grams` up to 50,000. For each of 50 seeds the right function agreed, and none agreed with a zone that took a gram or a centimeter too much, or had no weight limit.
- An off-by-one in a weight band for just one of eight bands of distance, even 0 to 50 km of 20,000, never agreed.
- A closure that fails stops the run at that call, and one may call `explore` itself. The least and greatest seeds work.
- 500 inputs took 1 s, a whole space of a million points with a curved boundary took 4 s, and all the settings of 20 switches took 17 s.
