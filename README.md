# runstats
This package keeps the statistics of a stream of measurements without keeping the stream. You feed your numbers to a small summary, and ask it for their mean, variance and skewness, or for the covariance and least-squares line of pairs. A summary never grows, and each update takes constant time. Summaries that were made separately, such as one in each shop, can be saved, sent and merged.

The answers are accurate. They match the textbook two-pass formulas up to [rounding](DETAILS.md#rounding), which is about one part in 10^13, even if your values are huge, tiny or close together, and however long the stream is. If a statistic has no answer, you're told why, and never handed a NaN.

## Getting started
Add the package to your project with `stet add PATH/TO/runstats local/runstats`. Use a `Summary` for single measurements, and a `PairSummary` for pairs.

```stet
import json
import local/runstats { PairSummary, Summary }

data Sale { price: F64, units: Int }

fn main() {
  north = [Sale { price: 2.0, units: 10 }, Sale { price: 4.0, units: 6 }]
  south = [Sale { price: 6.0, units: 2 }]

  // A function picks the number out of each record.
  var prices = Summary.of(north, sale => sale.price)

  // A summary that was made somewhere else can arrive as JSON.
  report = json.encode(Summary.of(south, sale => sale.price))
  prices.merge(json.decode<Summary>(report))
  Console.print("{prices.mean()} {prices.variance(:sample)}")  // 4 4

  var demand = PairSummary.of(north, sale => sale.price, sale => F64(sale.units))
  demand.add(6.0, 2.0)  // A stream can also be fed one measurement at a time.
  Console.print("{demand.slope()} {demand.intercept()}")  // -2 14
  Console.print("{demand.height_at(5.0)}")  // 4, the demand that the line predicts at a new price

  // A statistic that's undefined fails, and says why.
  skewness = "{Summary().skewness(:sample)}" catch reason { "{reason}" }
  Console.print(skewness)  // undefined, as there are too few measurements
}
```

demo/main.stet is a longer program, with a retailer's shops and a drifting sensor. To watch for drift, use a [fading summary](#fading-summaries), in which old measurements count for less. [DETAILS.md](DETAILS.md) has the fine points, which you won't need at first.

## Calls
| `Summary` | `PairSummary` | What it does |
|-|-|-|
| `Summary()` | `PairSummary()` | Makes an empty summary. |
| `Summary.of(records, pick)` | `PairSummary.of(records, pick_x, pick_y)` | Summarizes records of any type. |
| `add(value)` | `add(x, y)` | Takes in one measurement. |
| `add_all(records, pick)` | `add_all(records, pick_x, pick_y)` | Takes in all of a batch, or none of it. |
| `merge(other)` | `merge(other)` | Takes in another summary. |
| `count` | `count()` | Says how many there have been. |
| | `x`, `y` | Each is the `Summary` of one half of the pairs. |

In the statistics below, a `form` is `:population` or `:sample`. There's no default, since other libraries disagree on one.

| Statistic | Measurements it needs | Notes |
|-|-|-|
| `mean()` | 1 | |
| `variance(form)`, `standard_deviation(form)`, `covariance(form)` | 1, or 2 for a sample | Divides by n, or by n - 1 for a sample. |
| `skewness(form)` | 2, or 3 for a sample, not all equal | Fisher-Pearson g1, or the adjusted G1 for a sample. |
| `slope()`, `intercept()` | 2, with different x values | The line is y = slope * x + intercept. |
| `height_at(x)` | 2, with different x values | The line's y at any finite x, inside or outside the measured range. |

A statistic with no value fails with a `NoAnswer`:
- `:too_few` means that there aren't enough measurements.
- `:no_spread` means that the values (for a line, the x values) are all equal, or in a fading summary that the recent ones are.
- `:too_large` means that the answer doesn't fit in an F64, or is lost in rounding. A height may fit when the slope or the intercept doesn't.

Every finite F64 is accepted. A summary that can't take something in stays as it was, and fails with a `Refusal`:
- `:not_finite` is for a NaN or an infinity, and `:not_finite_at(index)` is for one in a batch.
- `:too_many` means that the count would pass 2^63 - 1.

`height_at` can fail in both ways. It refuses an x that's a NaN or an infinity with `:not_finite`, whether or not there's a line, and otherwise fails with a `NoAnswer`.

## Fading summaries
A plain summary never forgets, so a long steady past hides what's happening now. In a `FadingSummary` or a `FadingPairSummary`, each measurement comes with a time. Its age is the summary's latest time less its own, and its weight is 2^(-age / half-life).

```stet
import local/runstats { FadingPairSummary }

fn main() {
  // The times are in hours, so this is a half-life of one hour.
  var sensor = FadingPairSummary(1.0)

  // After a steady month, the temperature rises by 0.083 degrees an hour for six hours.
  for minute in 0..=43_200 {
    hour = F64(minute) / 60.0
    celsius = 20.0 + max(hour - 714.0, 0.0) / 12.0
    sensor.add(hour, celsius, time: hour)
  }

  Console.print(sensor.slope().to_fixed(3))  // 0.077, where a PairSummary gives 0.00002

  // The line shows where the sensor stands now. Its last reading was 20.5.
  Console.print(sensor.height_at(720.0).to_fixed(2))  // 20.49, where the mean lags at 20.38
}
```

| `FadingSummary` | `FadingPairSummary` |
|-|-|
| `FadingSummary(half_life)` | `FadingPairSummary(half_life)` |
| `FadingSummary.of(half_life, records, pick, pick_time)` | `FadingPairSummary.of(half_life, records, pick_x, pick_y, pick_time)` |
| `add(value, time)` | `add(x, y, time)` |
| `add_all(records, pick, pick_time)` | `add_all(records, pick_x, pick_y, pick_time)` |
| `merge(other)` | `merge(other)` |
| `half_life`, `count` | `half_life()`, `count()` |
| `total_weight()`, `latest_time()` | `total_weight()`, `latest_time()` |
| `mean()`, `variance()`, `standard_deviation()`, `skewness()` | The same on `x` and `y`, and `covariance()`, `slope()`, `intercept()`, `height_at(x)` |

The statistics are the population formulas, with weighted averages. There are no sample forms. They fail with a `NoAnswer` for the same reasons as a plain summary's, going by the count, in which each measurement counts once. An empty summary's total weight is 0, and its latest time is `:too_few`. `height_at` takes an x and not a time, so asking about the future fades nothing.

A time is any finite number, in the half-life's unit. Times may repeat, and arrive in any order. One that isn't finite gets the same `Refusal` as such a value. The summary has no clock, so nothing fades until a later time arrives. A measurement that's over 500 half-lives old [may count for nothing](DETAILS.md#the-distant-past).

**Check times that you don't trust:** one that's far in the future makes all the others old, including those that arrive after it.

A `HalfLifeRefusal` is `:invalid_half_life` for one that isn't finite and above zero, or `:different_half_lives` for a merge of summaries whose half-lives aren't exactly equal, even if one is empty. After a merge, ages run from the later of the two latest times.

**Choosing a half-life.** A short one shows a change sooner, and a long one averages out more noise. With evenly spaced readings, the mean shows half of a sudden step after one half-life. The slope shows half of a new drift after about 2.5, and nine tenths after 6. So start with a sixth of the time in which you need to see a drift in full. Then look at `total_weight()`, which settles at about 1.44 times the number of readings in a half-life. If that's only a few, the answers will be noisy.

## Saving and sending a summary
All four types can be written as JSON or bytes, and read back exactly. A fading summary is never read as a plain one, nor the reverse. A written summary shows its count, and the lowest and highest of all its values, however far they've faded.

- **Get summaries by a route that you trust.** Reading refuses one that's outside [some limits](DETAILS.md#limits-on-a-written-summary), but reads any other, even if it was made up or damaged. There's no checksum or signature, as guarding against damage is the job of whatever carries or stores a summary.
- **Upgrade the readers of bytes before the writers.** This version reads all that [earlier versions](DETAILS.md#earlier-versions) wrote, and takes it at its word. But they refuse bytes that have a field that they don't know.

## What's proved, and what's only tested
The proofs are mostly about which measurements are refused, when a statistic is undefined, and the order of a merge not mattering. **That a statistic has the right value is only tested,** and so is reading back what was written. Each line holds of both plain and fading summaries, unless it names one. A height means one at a finite x, except under Heights.

### Proved
- **Refusals.** `add` and `add_all` refuse exactly the values and times that aren't finite, and whatever would overflow the count. `merge` refuses exactly a count that would overflow, or different half-lives. Making an empty fading summary fails exactly when the half-life isn't finite and above zero. No refusal changes anything. `add`, `merge` and making a summary give the right reason. A batch names its first bad record, unless it would also overflow the count.
- **Merges.** Merging gives the same summary, bit for bit, in either order. Merging with an empty summary (of the same half-life) changes nothing, on either side. `add` and `merge` add up the counts, and keep the lowest and highest values. In a fading summary they also keep the later time, and the half-life stays as it was.
- **Ranges.** A variance or a standard deviation is never negative. A mean is between the lowest and highest values, as it's clamped to them.
- **No overflow inside.** A summary never holds a NaN or an infinity, whether it was added to, merged or read, and it has a mean unless it's empty. That's proved at any count for a fading one, and up to 10^13 measurements for a plain one. Up to that count, a plain variance or standard deviation can be `:too_large` only if a value is beyond ±1e140.
- **Too few.** A statistic is `:too_few` exactly when there are fewer measurements than the table under [Calls](#calls) says. A fading summary goes by the population form.
- **No spread.** Given enough measurements, a plain skewness is `:no_spread` exactly when they're all equal, and the line exactly when the x values are. That holds after any mix of adds, batches and merges, though a summary that was read is taken at its word on its lowest and highest values. For a fading summary, only half is proved: they're `:no_spread` if its lowest and highest values are equal. No other statistic is ever `:no_spread`.
- **Heights.** An x is refused exactly when it's a NaN or an infinity, and the reason is `:not_finite`. At every other x, the height is `:too_few` or `:no_spread` exactly when the slope is, and for the same reason.
- **Memory and panics.** `add`, `add_all` and `merge` never allocate, and the package's own code never panics.

The rules on what a batch refuses, and that it never allocates, are proved for records that are F64s or tuples of them, with picking functions that just return those.

### Checked in other ways
- The compiler checks that a summary never grows, as no type of summary can own memory (tests/size.tests). It also checks that asking for a height never changes one.
- Every call checks that its statistic isn't a NaN or an infinity. For `total_weight()`, that's only tested.

### Only tested
- **Values.** The statistics, heights, weights and total weight match the two-pass formulas, to within [the rounding that's allowed](DETAILS.md#rounding), however a stream is ordered, cut and merged. A level line gives exactly its y. [The checks](#running-the-checks) say on which streams.
- **Too large.** Give or take that rounding, a statistic is `:too_large` when it overflows, and otherwise only if its rounding does. A fading skewness may also be withheld, by [its own rule](DETAILS.md#the-distant-past), which is only tested too.
- **Recent spread.** A fading skewness and line are never `:no_spread` if the values (for a line, the x values) of the last 500 half-lives aren't all equal. They always are if those of the last 513 are all equal.
- **Written summaries.** One of real measurements reads back exactly, and is within [the stated sizes](DETAILS.md#limits-on-a-written-summary). One that's outside the limits there, or of the other kind, is refused.
- **Batches.** Only tests cover other records, picking functions that fail, and most uses of `of`.

Constant time isn't proved, but `add` and `merge` have no loops. In a fading summary, only the remainder of a time over the half-life takes a varying number of steps, which an F64's range limits.

## Running the checks
```
stet test --fix                  # the quick tests, after each edit
stet prove --thorough            # the proofs
stet test --thorough --scripts   # all the tests, and the scripts
```

**tests/ holds the tests,** with a file for each rule or topic.

| Where | What's there |
|-|-|
| tests/plain/, tests/fading/ | Each kind's statistics, line, height, merging, batches and refusals, and the streams that are hard for it |
| tests/written/ | Reading back, today's exact forms, those of earlier versions, and forged summaries |
| tests/reasons.tests, tests/size.tests | The words of each reason, and that a summary never grows |
| tests/helpers/ | What the tests share. textbook.tests has the two-pass formulas, and must share no code with the package |

The textbook's answers are worked out in exact arithmetic, apart from rounding each fading weight once. The streams are huge, tiny, closely spaced or led by an outlier, and heights are asked for at measured x values, next to them and far away. Plain streams have up to 2,000 varied measurements, 60,000 that repeat, or 20,000 after merges have made a past of up to 2^61. Fading ones have half-lives and times of every size, silences, wild readings and readings whose cubes cancel. The tests also try each limit on reading, and every change to one byte of a sample.

**test/ holds scripts,** which are programs that run streams too long for a test, and only `--scripts` runs them. They hold plain summaries to the same accuracy on ten million evenly spaced or alternating pairs, and on 100 million that step from one F64 to the next, and fading ones on a million. Run by hand, test/error_growth.stet found an error of at most 3e-16 on a billion pairs, and test/fading_long_stream.stet at most 5e-16 on 100 million.

The claims are beside the code in src/, and those about several calls are in src/laws.stet and src/fading_laws.stet.
