# Details
This page goes on from [README.md](README.md). It has the exact promises on rounding and on the distant past, the limits on a written summary, and how earlier versions fit in.

## Rounding
Allow an error of 1e-13 of a statistic's *natural size*, which is what it would be if nothing in it canceled. In a fading summary, use weighted averages for that, and allow 1e-13 of the total weight. The error doesn't grow with the stream, or with the size of the times.

| Statistic | Its natural size |
|-|-|
| Covariance | The product of the two standard deviations |
| Skewness | The mean of the cubes of the deviations' sizes, over the standard deviation cubed |
| Height | y's standard deviation times 1 + d, where d is how many of x's standard deviations the x that you name is from its mean. Allow for rounding the answer to an F64 too |

So as with the two-pass formulas, rounding is relative to the data. A statistic that's exactly 0, such as the skewness of symmetric values, may come out as 1e-16. If the rounding itself doesn't fit in an F64, the statistic may be `:too_large`, whatever its exact value. That can happen to the covariance of unrelated x and y values near 1e200.

A height is measured from the means, so it keeps digits that slope * x + intercept loses when the x values are large and close together. At 0, it equals the intercept only up to rounding.

The plain updates are Welford's and Chan's, with three additions:
- The running mean and sums keep twice an F64's digits. So 1e15 + 4, 7, 13 and 16 have a sample variance of exactly 30, and a small measurement still counts after a billion others.
- Whatever an update rounds off the mean is carried into the next one.
- The sums are scaled by a power of two, so values near 1e300 or 1e-300 still have an accurate standard deviation and skewness.

In a fading summary, each weight is worked out once, and from then on only halved. The sums keep 120 binary digits, and each has its own exponent. That takes longer than a plain update: up to about a microsecond for a pair.

## The distant past
In a fading summary, a measurement that's up to 500 half-lives old always has its full weight. An older one may count for less, or for nothing. So if the values (for a line, the x values) have all been equal for over 500 half-lives, skewness and the line may be `:no_spread`, and by 513 they always are. A wild reading adds to a natural size only by its weight, so its rounding fades with it.

A fading skewness is also right to within 0.001 of its *scale*, which is the larger of 1 and the exact answer's size. Otherwise it's withheld, as `:too_large`. If it fits in an F64, that can only happen if its natural size is over a million times its scale, which takes faint old readings whose cubes dwarf the variance and cancel each other.

For example, while a sensor is stuck on one value, the natural size doubles every two half-lives. If its last swings were symmetric, the skewness is withheld after about 50 half-lives, until the sensor moves again. If they weren't, the skewness really is huge, and is given.

## Limits on a written summary
| Type | Most bytes | Most as JSON |
|-|-|-|
| `Summary` | 110 | 330 |
| `PairSummary` | 250 | 750 |
| `FadingSummary` | 220 | 650 |
| `FadingPairSummary` | 500 | 1,400 |

Reading refuses a summary that holds a NaN or an infinity, or that breaks a limit below. There, n is the count, and the range is that of all the measurements, however old. If the values are all equal, as they must be for a count of 1, the mean must be that value, and the variance, third moment, covariance and any `carry` or `gross_cubes` must be 0. An empty summary must be all zeros, apart from its half-life.

A summary that's within every limit is read, even if no stream has that exact mix of statistics. If an impossible one is added to or merged, the result can be outside the limits, and is then refused when it's read back.

**A plain summary** has the extra digits of its sums in `tails` and `products_tail`, and its mean's last ones in `carry`.

| Statistic | What's read | How far that is past the possible |
|-|-|-|
| Correlation | Up to 1 + 1e-13 + n × 1e-15 in size, and never over 1.25 | By that allowance for rounding, which is about 1e-6 for a billion pairs |
| Mean | Anywhere in the range | A real one is at least 1/n of the range from each end |
| The mean's `carry` | Up to 2^-52 of the range in size | At least twice the most |
| Population variance | From range² / 4n to range² / 2 | Half the least possible, and twice the most |
| Third moment, which gives the skewness | Up to 2 × range × variance in size | At least twice the most. Two values may have a skewness, which real ones don't |

**A fading summary** must have a valid half-life. For the third moment, `gross_cubes` and the correlation, 2^-4000 is first added to each sum of squares, as it may have faded to 0.

| What | What's read |
|-|-|
| Total weight | From 1 to the count, give or take 1e-13 of each |
| Mean, and the `anchor` that it's measured from | Anywhere in the range |
| `varied_at`, when a value last differed from the anchor | No later than the latest time, and left out just if the values are all equal |
| Variance | From 0 to range² / 2, which is twice the most |
| Third moment | Up to 2 × range × variance in size, which is at least twice the most |
| `gross_cubes`, which estimates the sum of the cubes if none canceled | From 0 to the limit on that sum, or left out |
| Correlation | Up to 1 + 1e-13 in size |
| Each sum, which is `digits` × 2^`exponent` | Exactly 120 binary digits, and an exponent from -10,000 to 10,000, or else both 0 |
| The halves of a pair | The same half-life, count, latest time and total weight |

## Earlier versions
A plain summary from an earlier version may lack `tails`, `products_tail` and `carry`. It's read as it was, with any error that it already had.

A fading one has no `gross_cubes`, and is taken at its word. It gives the skewness that it gave, even if that was only rounding, and rounding that it already holds may still show later.

An earlier version refuses bytes that have a field that it doesn't know. In JSON it skips the field, so a summary that it passes on is taken at its word too.
