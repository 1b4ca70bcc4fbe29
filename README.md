# runstats
A small summary that stands in for a whole stream of measurements. `Summary` gives their mean, variance and skewness, and `PairSummary` gives the covariance and least-squares line of pairs. An update takes constant time, a summary never grows, and two summaries can be merged. To watch for drift, use a [fading summary](#fading-summaries), in which old measurements count for less.

Add it to your project with `stet add PATH/TO/runstats local/runstats`. Then:

```stet
import json
import local/runstats { PairSummary, Summary }

data Sale { price: F64, units: Int }

fn main() {
  north = [Sale { price: 2.0, units: 10 }, Sale { price: 4.0, units: 6 }]
  south = [Sale { price: 6.0, units: 2 }]

  // A function picks the number out of each record.
  var prices = Summary.of(north, sale => sale.price)

  // A summary that was made somewhere else can arrive as JSON.
  report = json.encode(Summary.of(south, sale => sale.price))
  prices.merge(json.decode<Summary>(report))
  Console.print("{prices.mean()} {prices.variance(:sample)}")  // 4 4

  var demand = PairSummary.of(north, sale => sale.price, sale => F64(sale.units))
  demand.add(6.0, 2.0)  // A stream can also be fed one measurement at a time.
  Console.print("{demand.slope()} {demand.intercept()}")  // -2 14
  Console.print("{demand.height_at(5.0)}")  // 4, the demand that the line predicts at a new price

  // A statistic that's undefined fails, and says why.
  skewness = "{Summary().skewness(:sample)}" catch reason { "{reason}" }
  Console.print(skewness)  // undefined, as there are too few measurements
}
```

demo/main.stet is a longer program, with a retailer's shops and a drifting sensor.

## Calls
| `Summary` | `PairSummary` | What it does |
|-|-|-|
| `Summary()` | `PairSummary()` | Makes an empty summary. |
| `Summary.of(records, pick)` | `PairSummary.of(records, pick_x, pick_y)` | Summarizes records of any type. |
| `add(value)` | `add(x, y)` | Takes in one measurement. |
| `add_all(records, pick)` | `add_all(records, pick_x, pick_y)` | Takes in all of a batch, or none of it. |
| `merge(other)` | `merge(other)` | Takes in another summary. |
| `count` | `count()` | Says how many there have been. |
| | `x`, `y` | Each is the `Summary` of one half of the pairs. |

A `form` is `:population` or `:sample`. There's no default, since other libraries disagree on one.

| Statistic | Measurements it needs | Notes |
|-|-|-|
| `mean()` | 1 | |
| `variance(form)`, `standard_deviation(form)`, `covariance(form)` | 1, or 2 for a sample | Divides by n, or by n - 1 for a sample. |
| `skewness(form)` | 2, or 3 for a sample, not all equal | Fisher-Pearson g1, or the adjusted G1 for a sample. |
| `slope()`, `intercept()` | 2, with different x values | The line is y = slope * x + intercept. |
| `height_at(x)` | 2, with different x values | The line's y at any finite x, inside or outside the measured range. |

A statistic with no value fails with a `NoAnswer`: `:too_few`, `:no_spread` if the values (for a line, the x values) are all equal, or in a fading summary the recent ones are, or `:too_large` if it doesn't fit in an F64 or is lost in rounding.

A summary that can't take something in fails with a `Refusal`, and stays as it was: `:not_finite` for a NaN or an infinity, `:not_finite_at(index)` for one in a batch, or `:too_many` if the count would pass 2^63 - 1.

`height_at` can fail in both ways: with the `Refusal` `:not_finite` if x is a NaN or an infinity, whether or not there's a line, and otherwise with a `NoAnswer`. A height may fit in an F64 when the slope or the intercept doesn't.

## Reading a summary
Both plain types can be written as JSON or bytes. A written summary has its count, n, and its lowest and highest values. Reading refuses one that holds a NaN or an infinity, or that breaks a limit below.

| Statistic | What's read | How far that is past the possible |
|-|-|-|
| Correlation | Up to 1 + 1e-13 + n × 1e-15 in size, and never over 1.25 | By that allowance for rounding, which is about 1e-6 for a billion pairs |
| Mean | Anywhere in the range | A real one is at least 1/n of the range from each end |
| The mean's `carry` | Up to 2^-52 of the range in size | At least twice the most |
| Population variance | From range² / 4n to range² / 2 | Half the least possible, and twice the most |
| Third moment, which gives the skewness | Up to 2 × range × variance in size | At least twice the most. Two values may have a skewness, which real ones don't |

There's no such room if the values are all equal: the mean must be that value, and the carry, variance, third moment and covariance must be 0. An empty summary must be all zeros.

A summary that's within every limit is read, even if it was made up, or damaged, or no stream has that exact mix of statistics. There's no checksum or signature, as guarding against damage is the job of whatever carries or stores a summary. So get summaries by a route that you trust. If an impossible one is added to or merged, the result can be outside the limits, and is then refused when it's read back.

The extra digits of the sums are in `tails` and `products_tail`, and the mean's last ones are in `carry`. A summary from an earlier version may lack those fields. It's read as it was, with any error that it already had. An earlier version skips the fields that it doesn't know in JSON, but refuses bytes that have them, so upgrade the readers of bytes before the writers.

## Accuracy
Every finite F64 is accepted. The updates are Welford's and Chan's, with three additions. The running mean and sums keep twice an F64's digits, so 1e15 + 4, 7, 13 and 16 have a sample variance of exactly 30, and a small measurement still counts after a billion others. Whatever an update rounds off the mean is carried into the next one. And the sums are scaled by a power of two, so values near 1e300 or 1e-300 still have an accurate standard deviation and skewness.

As with the two-pass formulas, rounding is relative to the data. A statistic that's exactly 0, such as the skewness of symmetric values, may come out as 1e-16. If the rounding itself doesn't fit in an F64, the statistic may be `:too_large`, whatever its exact value. That can happen to the covariance of unrelated x and y values near 1e200.

The error doesn't grow with the stream. Allow 1e-13 of the statistic's natural size, which is what the statistic would be if nothing in it canceled. For a covariance that's the product of the two standard deviations, and for a skewness it's the mean of |deviation|³ over the standard deviation cubed.

For a height, it's y's standard deviation times 1 + d, where d is how many of x's standard deviations the x that you name is from its mean. Allow for rounding the answer to an F64 too. A height is measured from the means, so it keeps digits that slope * x + intercept loses when the x values are large and close together. At 0, it equals the intercept only up to rounding.

## Fading summaries
A plain summary never forgets, so a long steady past hides what's happening now. In a `FadingSummary` or a `FadingPairSummary`, each measurement comes with a time. Its age is the summary's latest time less its own, and its weight is 2^(-age / half-life).

```stet
import local/runstats { FadingPairSummary }

fn main() {
  // The times are in hours, so this is a half-life of one hour.
  var sensor = FadingPairSummary(1.0)

  // After a steady month, the temperature rises by 0.083 degrees an hour for six hours.
  for minute in 0..=43_200 {
    hour = F64(minute) / 60.0
    celsius = 20.0 + max(hour - 714.0, 0.0) / 12.0
    sensor.add(hour, celsius, time: hour)
  }

  Console.print(sensor.slope().to_fixed(3))  // 0.077, where a PairSummary gives 0.00002

  // The line shows where the sensor stands now. Its last reading was 20.5.
  Console.print(sensor.height_at(720.0).to_fixed(2))  // 20.49, where the mean lags at 20.38
}
```

**Choosing a half-life.** A short one shows a change sooner, and a long one averages out more noise. With evenly spaced readings, the mean shows half of a sudden step after one half-life. The slope shows half of a new drift after about 2.5, and nine tenths after 6. So start with a sixth of the time in which you need to see a drift in full. Then look at `total_weight()`, which settles at about 1.44 times the number of readings in a half-life. If that's only a few, the answers will be noisy.

| `FadingSummary` | `FadingPairSummary` |
|-|-|
| `FadingSummary(half_life)` | `FadingPairSummary(half_life)` |
| `FadingSummary.of(half_life, records, pick, pick_time)` | `FadingPairSummary.of(half_life, records, pick_x, pick_y, pick_time)` |
| `add(value, time)` | `add(x, y, time)` |
| `add_all(records, pick, pick_time)` | `add_all(records, pick_x, pick_y, pick_time)` |
| `merge(other)` | `merge(other)` |
| `half_life`, `count` | `half_life()`, `count()` |
| `total_weight()`, `latest_time()` | `total_weight()`, `latest_time()` |
| `mean()`, `variance()`, `standard_deviation()`, `skewness()` | The same on `x` and `y`, and `covariance()`, `slope()`, `intercept()`, `height_at(x)` |

The statistics are the population formulas, with weighted averages. There are no sample forms. They fail with a `NoAnswer` for the same reasons as a plain summary's, going by the count, in which each measurement counts once. An empty summary's total weight is 0, and its latest time is `:too_few`. `height_at` takes an x and not a time, so asking about the future fades nothing.

A time is any finite number, in the half-life's unit. Times may repeat, and arrive in any order. One that isn't finite gets the same `Refusal` as such a value. The summary has no clock, so nothing fades until a later time arrives. **Check times that you don't trust:** one that's far in the future makes all the others old, including those that arrive after it.

A `HalfLifeRefusal` is `:invalid_half_life` for one that isn't finite and above zero, or `:different_half_lives` for a merge of summaries whose half-lives aren't exactly equal, even if one is empty. After a merge, ages run from the later of the two latest times.

### The distant past, and rounding
A measurement that's up to 500 half-lives old always has its full weight. An older one may count for less, or for nothing. So if the values (for a line, the x values) have all been equal for over 500 half-lives, skewness and the line may be `:no_spread`, and by 513 they always are.

Allow the same rounding as for a plain summary: 1e-13 of the statistic's natural size, with weighted averages, and 1e-13 of the total weight. That doesn't grow with the stream, or with the size of the times. A wild reading adds to the natural size only by its weight, so its rounding fades with it.

A skewness is also right to within 0.001 of its *scale*, which is the larger of 1 and the exact answer's size. Otherwise it's `:too_large`. If it fits in an F64, that can only happen if its natural size is over a million times its scale, which takes faint old readings whose cubes dwarf the variance and cancel each other. For example, while a sensor is stuck on one value, the natural size doubles every two half-lives. If its last swings were symmetric, the skewness is withheld after about 50 half-lives, until the sensor moves again. If they weren't, the skewness really is huge, and is given.

Each weight is worked out once, and from then on only halved. The sums keep 120 binary digits, and each has its own exponent. That takes longer than a plain update: up to about a microsecond for a pair.

### Reading a fading summary
Both types can be written as JSON or bytes. A fading summary is never read as a plain one, nor the reverse. Reading refuses an invalid half-life, a NaN or an infinity, and anything outside these limits. The range is that of all the measurements, however old.

| What | What's read |
|-|-|
| Total weight | From 1 to the count, give or take 1e-13 of each |
| Mean, and the `anchor` that it's measured from | Anywhere in the range |
| `varied_at`, when a value last differed from the anchor | No later than the latest time, and left out just if the values are all equal |
| Variance | From 0 to range² / 2, which is twice the most |
| Third moment | Up to 2 × range × variance in size, which is at least twice the most |
| `gross_cubes`, which estimates the sum of the cubes if none canceled | From 0 to the limit on that sum, or left out |
| Correlation | Up to 1 + 1e-13 in size |
| Each sum, which is `digits` × 2^`exponent` | Exactly 120 binary digits, and an exponent from -10,000 to 10,000, or else both 0 |
| The halves of a pair | The same half-life, count, latest time and total weight |

For the third moment, `gross_cubes` and the correlation, 2^-4000 is first added to each sum of squares, as it may have faded to 0. If the values are all equal, as they must be for a count of 1, the mean must be that value, and the variance, third moment, `gross_cubes` and covariance must be 0. An empty summary must be all zeros, apart from its half-life. As with a plain summary, one that's within the limits is read even if it was made up, and may then lead to one that isn't.

A summary from an earlier version has no `gross_cubes`, and is taken at its word. It gives the skewness that it gave, even if that was only rounding, and rounding that it already holds may still show later. An earlier version refuses bytes that have the field, so upgrade the readers of bytes before the writers. In JSON it skips the field, so a summary that it passes on is taken at its word too.

## What's proved
The proofs are mostly about which measurements are refused, when a statistic is undefined, and the order of a merge not mattering. **That a statistic has the right value is only tested,** and so is reading back what was written.

The rules on what a batch refuses, and that it never allocates, are proved for records that are F64s or tuples of them, with picking functions that just return those. Other records, picking functions that fail, and most uses of `of` are only tested.

### Heights, in both kinds of summary
- An x is refused exactly when it's a NaN or an infinity, and the reason is `:not_finite`.
- At every other x, the height is `:too_few` or `:no_spread` exactly when the slope is, and for the same reason.

In the sections below, a height means one at a finite x.

**Checked by the compiler:** asking for a height never changes the summary, as `height_at` can only read it.

**Checked on every call:** a height is never a NaN or an infinity.

**Only tested:** a height matches the exact two-pass line, on the same kinds of stream as the other statistics, at measured x values, next to them and far away. It's `:too_large` only when it or its rounding overflows, and a level line gives exactly its y.

### Plain summaries
- A variance or a standard deviation is never negative.
- Up to 10^13 measurements, a summary never holds a NaN or an infinity, whether it was added to, merged or read. Up to that count, it has a mean unless it's empty, and a variance or a standard deviation can be `:too_large` only if a value is beyond ±1e140.
- A mean is between the lowest and highest values, as it's clamped to them.
- Merging gives the same summary, bit for bit, in either order, and its count is the sum of the two.
- Merging with an empty summary changes nothing, on either side.
- `add`, `add_all` and `merge` refuse exactly the NaNs and infinities, and whatever would overflow the count, and a refusal changes nothing. `add` and `merge` give the right reason. A batch names its first bad record, unless it would also overflow the count.
- A statistic is `:too_few` exactly when there are fewer measurements than the table under [Calls](#calls) says.
- Given enough measurements, skewness is `:no_spread` exactly when they're all equal, and the line exactly when the x values are. That holds after any mix of adds, batches and merges, though a summary that was read is taken at its word on its lowest and highest values. No other statistic is ever `:no_spread`.
- `add`, `add_all` and `merge` never allocate, and the package's own code never panics.

**Checked by the compiler:** a summary never grows, as neither type can own memory (tests/size.tests).

**Checked on every call:** a statistic is never a NaN or an infinity.

**Only tested:**
- The statistics match the two-pass formulas, before and after merges. The tests work those out in exact arithmetic, on streams that are huge, tiny, closely spaced or led by an outlier. They allow an error of 1e-13, on up to 2,000 varied measurements, on 60,000 that repeat, and on 20,000 after merges have made a past of up to 2^61. Scripts hold ten million evenly spaced or alternating pairs to that too, and 100 million that step from one F64 to the next. Run by hand on a billion pairs, test/error_growth.stet found at most 3e-16.
- A statistic is `:too_large` when it overflows, and only then, give or take that error. Nothing about that is proved for skewness, covariance or the line, or past 10^13 measurements.
- A summary of real measurements reads back exactly from JSON and bytes, and one that's outside the limits for reading is refused. The tests try each limit, and every change to one byte of a sample.
- A written `Summary` is at most 110 bytes, or 330 as JSON, and a `PairSummary` at most 250, or 750.

Constant time isn't proved, but `add` and `merge` have no loops.

### Fading summaries
- Making an empty summary fails exactly when the half-life is zero, negative, infinite or a NaN. A merge is refused exactly when the half-lives differ or the count would overflow. Each gives the right reason.
- `add` and `add_all` refuse exactly the values and times that aren't finite, and whatever would overflow the count. `add` gives the right reason. A batch names its first bad record, unless it would also overflow the count. No refusal changes anything.
- `add` and `merge` add up the counts, and keep the later time and the lowest and highest values of the two. The half-life stays as it was.
- Merging gives the same summary, bit for bit, in either order. Merging with an empty one that has the same half-life changes nothing, on either side.
- A summary never holds a NaN or an infinity, at any count. It has a mean unless it's empty, and that's between the lowest and highest values, as it's clamped to them.
- A variance or a standard deviation is never negative.
- A statistic is `:too_few` exactly when there are fewer measurements than its population form needs.
- Given two or more measurements, skewness is `:no_spread` if the summary's lowest and highest values are equal, and so is the line if those of x are. That they have an answer when recent values differ is only tested. No other statistic is ever `:no_spread`.
- `add`, `add_all` and `merge` never allocate, and never panic.

**Checked by the compiler:** a summary never grows.

**Checked on every call:** a statistic is never a NaN or an infinity. For `total_weight()`, that's only tested.

**Only tested:**
- The weights, the total weight and the statistics match the weighted two-pass formulas, in any order, and however a stream is cut and merged. The tests work those out in exact arithmetic, apart from rounding each weight once. They use the same awkward values as for plain summaries, with half-lives and times of every size, silences and wild readings. A script runs streams of a million pairs. Run by hand on 100 million, test/fading_long_stream.stet found at most 5e-16.
- Skewness and the line are never `:no_spread` if the values (for a line, the x values) of the last 500 half-lives aren't all equal. They always are if those of the last 513 are all equal.
- A skewness is within 0.001 of its scale, or is withheld, and is only withheld if its natural size is over a million times its scale. The tests draw readings whose cubes cancel, and shuffle, cut, merge, write and read them. Otherwise, a statistic is `:too_large` only when it or its rounding overflows.
- A summary of real measurements reads back exactly, one that's outside the limits is refused, and neither kind is read as the other.
- A written `FadingSummary` is at most 220 bytes, or 650 as JSON, and a `FadingPairSummary` at most 500, or 1,400.

Constant time isn't proved. Only the remainder of a time over the half-life takes a varying number of steps, which an F64's range limits.
