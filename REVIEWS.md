# Reviews

## 2027-01-06, at e502373
One small bug, in the thirteenth digit of very long streams.

### What I tried
All of it was through callers that aren't committed.
- About 77,000 plain and 29,000 fading summaries of pairs, against exact arithmetic written apart from the tests. They had adjacent F64s, subnormals, ±0, the largest F64, ties, wild readings, mixed adds and merges, and counts up to about 2^60 by merging a summary with itself. Half-lives ran from 5e-324 to the largest F64, with times that were negative, out of order, at the edge of a half-life or thousands of half-lives apart. Every statistic was within README.md's allowance, or rightly had no answer.
- Each of those read back exactly from JSON and bytes, was within the stated sizes, and wasn't read as the other kind.
- JSON cut short at every byte was refused. Odd values in each field gave no panic, NaN or infinity.
- Streams of up to a billion pairs that step from one value to a close one, which found the bug.
- README.md's examples and the demo print what they say. A fading update took about 0.7 µs, and 7 µs with a half-life of 1e-300 at time 1e300.

### Bugs
**1. In a long stream of very close values, the error in a plain variance, standard deviation, covariance or slope passes README.md's limit.**

Input: add 1e15 to a `Summary` 20 million times, and then 1e15 + 0.125, which is the next F64, 280 million times. For a `PairSummary`, take those as x, with y = 0 and then y = 1.

| Statistic | Right answer | The program's | Relative error |
|-|-|-|-|
| `variance(:population)` | (1/15)(14/15)/64 = 0.0009722222222222222 | 0.0009722222222216185 | 6.2e-13 |
| `standard_deviation(:population)` | 0.03118047822311618 | 0.031180478223106496 | 3.1e-13 |
| `covariance(:population)` | (1/15)(14/15)/8 = 0.0077777777777777776 | 0.007777777777775363 | 3.1e-13 |
| `slope()` | 8, as every pair is on that line | 8.000000000002485 | 3.1e-13 |

README.md allows 1e-13 of the natural size, which here is the statistic itself. It says that the error doesn't grow with the stream, with the height as the one exception, and NOTES.md's rule 1 says "however long the stream". But the same stream with a thousandth of the measurements has a variance that's off by only 7e-15, and with 0 and 0.125 as the values it's right to the last digit or so.

A shorter case takes a few seconds: 20 million and then 80 million give a variance of 0.0024999999999992255 for 0.0025, and a slope of 8.00000000000124. Many other splits stay within the limit. Few users would be hurt, but the promise is wrong as it's written.

### For the owner to decide
README.md names each of these gaps, so they aren't bugs.
- **Damage that stays within the limits is read with no warning.** In the JSON of a plain summary of (2, 10), (4, 6), (6, 3) and (9, 1), change `"count":4` to `"count":9` in both halves. It's read, and x's population variance is 2.97 in place of 6.69. Should written summaries have a checksum?
- **One reading after a very long silence loses the line, for a reason that reads as untrue.** With a half-life of 1, add (0, 1), (1, 2) and (600, 5), each at the time of its x. The slope and heights are `:no_spread`, whose text says that the x values "are all equal". Should it say "recent"?

One time that's far in the future still drowns all the readings after it, as README.md warns. The last ticket settled that.
