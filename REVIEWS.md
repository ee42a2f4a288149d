# Reviews

## 2027-01-07, of c2b985f
Two bugs, both in narrowing down the changes around listed points. Neither makes a report agree.

### 1. Two listed offers are reported as one long offer
One input, `grams` 1 to 1,000,000, with the default budget and seed, and no thresholds or rows. The function gives "offer" for 99,990 to 100,000 and for 199,990 to 200,000, and else "normal". The points are `grams` = 199,995 and then `grams` = 99,995.

**The right answer** is four undocumented pairs, whose lower values are 99,989, 100,000, 199,989 and 200,000. The ticket and README.md say that the search narrows down the changes that the points reveal. NOTES.md doesn't promise that when the budget is short, but this is 20 times the budget that README.md advises. Either offer alone gets both ends for each of seeds 0 to 49, and so do both if the points are listed in the other order.

**What it did:** it gave two pairs, which read as one offer from 99,990 to 200,000, with no `unlocated` and no hint to raise the budget. `as_tests` pins only those two, so it still passes if every weight between them gets the offer.
```text
undocumented: grams between 99989 and 99990
  (grams = 99989) gives normal, but (grams = 99990) gives offer
undocumented: grams between 200000 and 200001
  (grams = 200000) gives offer, but (grams = 200001) gives normal
2 pairs from 2,000 probes, a sample of the space
```
None of those 50 seeds found all four, and only 12 did with a budget of 20,000. Other round numbers do the same:
- `grams` 1 to 30,000 and `zone` z0 to z39, with offers in z17 for 990 to 1000 and 1990 to 2000, and the points 1995 and then 995 in z17. Seed 0 has no pair at 1000 or 1989, and 36 of 50 seeds miss an edge. None does in the other order.
- Nine offers in 1 to 1,000,000, from 99,990 to 100,000 and then every 100,000, each with a point at its middle. No seed finds all 18 edges, in rising or falling order. In rising order seed 0 finds four, so six offers whose points gave "offer" aren't in the report or the tests at all.

### 2. The budget that README.md advises for points is too small with one input
Case 3 of the ticket: `grams` 1 to 1,000,000, "offer" from 777,770 to 777,790, and the point 777,777. README.md says to allow about 50 × points × inputs for narrowing, so set `budget: 50`.

**The right answer** is both ends, as with the default budget, or else advice that's enough for them.

**What it did:** none of 50 seeds found both, and none did with 75. Seed 0 prints only the pair at 777,769, with no hint to raise the budget. A budget of 100 was enough. Longer lists fall short too: with 40 or 100 points, each in an offer of 11 g at a random place, the advised budget missed a third of the edges, and no seed found them all. With four inputs it was enough to flag each of 50 offers.

### For the owner to decide
README.md's limits give the first four, and tickets chose to keep the second and third. I tried each, and each could hurt a user.
- **A report can agree though a listed point hit an offer.** With `postage_plan` from tests/offers.tests, 200 other orders and the default budget, 41 of 50 seeds agree. None does with 100 orders, or on the advised budget. The plan is accepted, and nothing says that its budget was short. This is the very order that the user asked about.
- **A rule that's missing for a combination is confirmed.** If children pay half except in first class abroad, `age >= 12` with `depends_on` for the class and the zone agrees, with all 484 points probed.
- **A tiny budget can agree after seeing an answer that nothing documents.** With one row, "free" at home, a budget of 3 agrees, though europe gives "paid".
- **A grid of straight edges loses most of its tests.** For two bytes that must each lie in an even block of 16, all 30 edges are found, and there are 8 examples.
- **Thousands of thresholds take gigabytes,** which README.md doesn't say. With one for each ZIP code and 8 probes for each, 2,500 took 1 s and 240 MB, and 10,000 took 25 s and 3.7 GB. A row for each of 40,000 ZIP codes took 60 s, where the same table as nine rows took a moment.

### What I tried that held
- 18,000 generated tariffs, by thresholds or by a table. Each right one agreed. None agreed with an off-by-one in one zone, or with an offer at a listed point on the advised budget.
- 200,000 odd plans: no inputs, the ends of Int, empty names, repeated conditions and points, a budget of 0 and a huge `max_shift`. None panicked or probed a point twice, and each report spent its budget or covered the space.
- An off-by-one in a table for just one zone and class of 40 × 6 was flagged for each of 50 seeds.
- `as_tests` compiled and passed with the least and greatest Int, and with quotes, braces, control characters and emoji in names and outcomes.
