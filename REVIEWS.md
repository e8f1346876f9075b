# Reviews

## 2027-01-07, of 0a34470 (issue 17)
I found one bug, which is about time. I saw no wrong answer and no panic.

### Bug: an extreme percentile takes minutes on tied rows that are in order
**Input.** A delay that's usually 0, by trip number. The 0th percentile is refused, so a user who wants the line under every trip asks for a tiny one.

```stet
rows = List.filled_by(20_000, i => Observation {
  predictors: [Fraction.from_int(i)],
  outcome: Fraction.from_int(if i % 10 == 0 { 1 + i % 7 } else { 0 }),
})

report = quantile.fit(rows, [Fraction.read("1/1000000000") else panic("it's a number")])
```

**The right answer** is the line 0 + 0x, in about a second. The same rows take half a second when they're shuffled. README.md gives 8 seconds for a million rows with one predictor, makes no exception for a percentile, and says that heavy ties can take four times as long.

**What it did.** It returned that line after 160 seconds. Twice the rows take four times as long. These times are from `stet build`, and vary by about a fifth from run to run.

| Rows | Percentile | In order | Shuffled | In order, at the 50th |
|-|-|-|-|-|
| 5,000 | 1/1,000,000,000 | 8 s | 0.07 s | 0.02 s |
| 10,000 | 1/1,000,000,000 | 35 s | 0.13 s | 0.05 s |
| 20,000 | 1/1,000,000,000 | 160 s | 0.5 s | 0.1 s |
| 100,000 | 1/1,000,000 | 80 s | 2 s | 0.5 s |
| 1,000,000 | 1/10,000 | 105 s | not tried | 7 s |
| 1,000,000 | 1/100,000 | 283 s | 25 s | 7 s |

Curved data without ties is slow too, and at the high end. For i from 0 to 99,999, the rows (i, i × (200,000 - i)) take 38 seconds at 999,999/1,000,000, or 22 when shuffled, against 0.5 at the 90th.

Percentiles from the 1st to the 99th weren't badly affected: the 100,000 tied rows take 1.3 seconds at the 1st.

### For the owner to decide
README.md or NOTES.md names each of these, so they aren't bugs, but each could hurt a user. Set A is TICKET.md's.
1. **One percentile's step can move another's promise** (NOTES.md, question 1). At 2 km, set A's 90th promises 16. Give the 50th a step of 10 and the 90th none, and the 90th promises 20, and is raised. The ticket's words alone would leave it at 16.
2. **A repeated percentile with two steps can be far off** (question 2). With set A's 90th twice, in steps of 1 and 1.01, both copies promise 101 at 2 km, in place of 16.
3. **A promise can be below 0, inside the fitted range.** With margins from nine trips of 6 km in 15 minutes, both of set A's percentiles promise -1 at 1 km. Nothing is listed as out of range.
4. **Margins can be set by the fitted trips, with no refusal.** I fitted the 90th to 40 random trips with ten predictors, three times. With margins from those same trips, 19% to 30% of 4,000 new ones were late. With margins from 40 other trips, 3% to 20% were.
5. **One long number can hold up a call.** Of 20,000 rows, give row 0 an outcome with 50,000 decimal places, and the fit takes 37 seconds, though that row isn't in the support that's returned. In the last row, such a number takes 0.2. `Fraction.read` takes 13 seconds for a million digits. This matters only if strangers supply the numbers.

### What I tried
Everything went through programs that import the package, which aren't committed.
- 10,000 random jobs, against a separate model in Python that tries every plane. They had up to three predictors, with and without an intercept, heavy ties, dependent predictors, numbers around 2^64 and 2^128, and percentiles that repeat or are within 10^-30 of 0 or 1. Each went on to margins, steps, quotes and scores in a random order. All of the answers and refusals agreed.
- `Fraction.read` on every text of up to five characters from `07+-./_ e٣`, 20,000 numbers each through `to_fixed` and `to_float`, and 1,500 long ratios to reduce. All agreed with Python.
- Time, on over 30 shapes of data: rows on a known plane, sorted and reversed ties, curves, weekday and hour indicators, floats and speeds. The largest had a million rows, 100 predictors or 999 percentiles. Apart from the bug, times were near README.md's, allowing for a busy machine.
- Both of README.md's examples print what it says they do, and the demo runs.

## 2027-01-07, of 8ac887a (issue 20)
I found two more bugs, both about time. Unlike the one above, they need no ties, no order and no extreme percentile. I saw no wrong answer and no panic, and have nothing to add to the owner's list. Times are from `stet build`, with up to four runs at once on four cores.

### Bug 1: with many predictors, outcomes with mixed decimal places take minutes
**Input.** Noisy trips with 40 whole predictors. The outcomes have from 0 to 6 decimal places, as they might if they came from several sources.

```stet
var rng = random.new(1)
rows = List.filled_by(2000, i => {
  xs = List.filled_by(40, _ => rng.below(100))
  minutes = F64(xs.sum()) + 100.0 * rng.float()
  Observation {
    predictors: xs.map(x => Fraction.from_int(x)),
    outcome: Fraction.read(minutes.to_fixed(i % 7)) else panic("it's a number"),
  }
})

report = quantile.fit(rows, [Fraction.percent(90)])
```

**The right answer** is a fit with a loss of about 8816.3615, in seconds. Multiply every outcome by 1,000,000, which only changes the unit, and the package finds that fit in 2 seconds. No number here is long, and README.md doesn't warn of mixed places.

**What it did.** It returned the fit after 125 seconds.

| Rows | Predictors | Places | As given | The same outcomes, scaled to whole numbers |
|-|-|-|-|-|
| 5,000 | 10 | 0 to 6 | 2.3 s | 0.3 s |
| 5,000 | 20 | 0 to 6 | 16 s | 1.3 s |
| 2,000 | 40 | 0 to 3 | 32 s | 2.2 s |
| 2,000 | 40 | 0 to 6 | 125 s | 2.2 s |
| 2,000 | 40 | 0 to 12 | 202 s | 2.3 s |
| 10,000 | 40 | 0 to 6 | 550 s | 15 s |

Giving every row more digits is quicker: with 6 places throughout, the 2,000 rows take 10 seconds. Outcomes that are rates are slow too. With a count over a total from 10 to 1,000,000, spread evenly by its logarithm, 2,000 rows with 40 predictors take 77 seconds, against 9 when they're rounded to 6 places.

### Bug 2: twenty predictors that are speeds take minutes for a few thousand rows
**Input.** Each predictor is meters over seconds, as for the speeds on twenty roads.

```stet
var rng = random.new(1)
rows = List.filled_by(5000, _ => Observation {
  predictors: List.filled_by(20, _ => {
    Fraction.read("{1000 + rng.below(30_000)}/{300 + rng.below(3300)}") else panic("it's a ratio")
  }),
  outcome: Fraction.from_int(rng.below(120)),
})

report = quantile.fit(rows, [Fraction.percent(90)])
```

**The right answer** is a fit with a loss of about 27079.7170, in seconds. README.md gives 2 seconds for 5,000 rows with twenty predictors, and 2 for 100,000 rows of "ratios whose denominators differ from row to row, such as speeds". It warns of ratios in the predictors only for margins and scores. The exact answer is longer than for decimals, but not huge: the intercept prints in 1,865 characters, and the loss in 4,985.

**What it did.** It returned the fit after 318 seconds.

| Rows | Predictors | As ratios | Rounded to 6 places |
|-|-|-|-|
| 100,000 | 1 | 0.6 s | 0.5 s |
| 100,000 | 5 | 12 s | 4.7 s |
| 5,000 | 10 | 6 s | 0.5 s |
| 1,000 | 20 | 38 s | 0.4 s |
| 5,000 | 20 | 318 s | 2.2 s |

At the 50th, 5,000 rows with twenty predictors take 68 seconds even when the denominators only run from 5 to 120. With denominators from 300,000 to 3,600,000, as in test/growth.stet, just 1,000 rows take 251 seconds.

### What I tried
Everything went through programs that import the package by `stet add`, which aren't committed.
- 3,000 random jobs too large for a model that tries every plane: 31 to 300 rows, up to eight predictors, heavy ties, repeated rows and mixed denominators. Each was fitted again with its percentiles reversed, its rows shuffled, every row given twice, and its outcomes scaled and shifted by a known plane. The coefficients and losses always changed just as they should.
- A fit's time on mostly-zero outcomes with polynomial, hinge, group and twenty random predictors, at the 5th, 50th and 95th, and on 99 percentiles that alternate between low and high. None took over 8 seconds.
- The time of margins and scores, with and without steps, on 500,000 trips in orders that are hard for selection, 100,000 with twenty predictors, and 20,000 with ten ratios. None took over 9 seconds a percentile.
- `from_decimal` and `percent` at the ends of `Int`, a Decimal with 18 places or a range, Fractions as CSV columns, and one quoter shared by 2,000 tasks. All were right.
