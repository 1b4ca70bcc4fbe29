# Reviews

## 2027-01-06, at e502373
One small bug, in the thirteenth digit of very long streams.

### What I tried
All of it was through callers that aren't committed.
- About 77,000 plain and 29,000 fading summaries of pairs, against exact arithmetic written apart from the tests. They had adjacent F64s, subnormals, ±0, the largest F64, ties, wild readings, mixed adds and merges, and counts up to about 2^60 by merging a summary with itself. Half-lives ran from 5e-324 to the largest F64, with times that were negative, out of order, at the edge of a half-life or thousands of half-lives apart. Every statistic was within README.md's allowance, or rightly had no answer.
- Each of those read back exactly from JSON and bytes, was within the stated sizes, and wasn't read as the other kind.
- JSON cut short at every byte was refused. Odd values in each field gave no panic, NaN or infinity.
- Streams of up to a billion pairs that step from one value to a close one, which found the bug.
- README.md's examples and the demo print what they say. A fading update took about 0.7 µs, and 7 µs with a half-life of 1e-300 at time 1e300.

### Bugs
**1. In a long stream of very close values, the error in a plain variance, standard deviation, covariance or slope passes README.md's limit.**

Input: add 1e15 to a `Summary` 20 million times, and then 1e15 + 0.125, which is the next F64, 280 million times. For a `PairSummary`, take those as x, with y = 0 and then y = 1.

| Statistic | Right answer | The program's | Relative error |
|-|-|-|-|
| `variance(:population)` | (1/15)(14/15)/64 = 0.0009722222222222222 | 0.0009722222222216185 | 6.2e-13 |
| `standard_deviation(:population)` | 0.03118047822311618 | 0.031180478223106496 | 3.1e-13 |
| `covariance(:population)` | (1/15)(14/15)/8 = 0.0077777777777777776 | 0.007777777777775363 | 3.1e-13 |
| `slope()` | 8, as every pair is on that line | 8.000000000002485 | 3.1e-13 |

README.md allows 1e-13 of the natural size, which here is the statistic itself. It says that the error doesn't grow with the stream, with the height as the one exception, and NOTES.md's rule 1 says "however long the stream". But the same stream with a thousandth of the measurements has a variance that's off by only 7e-15, and with 0 and 0.125 as the values it's right to the last digit or so.

A shorter case takes a few seconds: 20 million and then 80 million give a variance of 0.0024999999999992255 for 0.0025, and a slope of 8.00000000000124. Many other splits stay within the limit. Few users would be hurt, but the promise is wrong as it's written.

### For the owner to decide
README.md names each of these gaps, so they aren't bugs.
- **Damage that stays within the limits is read with no warning.** In the JSON of a plain summary of (2, 10), (4, 6), (6, 3) and (9, 1), change `"count":4` to `"count":9` in both halves. It's read, and x's population variance is 2.97 in place of 6.69. Should written summaries have a checksum?
- **One reading after a very long silence loses the line, for a reason that reads as untrue.** With a half-life of 1, add (0, 1), (1, 2) and (600, 5), each at the time of its x. The slope and heights are `:no_spread`, whose text says that the x values "are all equal". Should it say "recent"?

One time that's far in the future still drowns all the readings after it, as README.md warns. The last ticket settled that.

## 2027-01-06, at e0b3550
No new bug. The one above is still there, and also puts that stream's `intercept()` off by 3.1e-13.

### What I tried
I looked where the review above didn't, from projects of my own that took the package by `stet add`.
- **Other versions.** I built four earlier ones (df47201, c7fb59b, 5325c4d and 00f2cc5), and passed 5,000 plain summaries of pairs between each and this one, both ways, as JSON and bytes. I did the same with 5,000 fading ones for the last. The reader always gave the writer's answers, except that the two oldest refuse today's bytes, as README.md says. Adding heights changed no other answer or written form in those.
- **Travel.** The answers were the same, up to the sign of a zero, after jq, Node or Python rewrote the JSON. Summaries read back from inside a caller's record, Map, list and optional.
- **Damaged bytes.** About 104,000 that were cut short or written twice over were refused. About 167,000 with one bit flipped gave no panic, NaN or infinity, even when then merged and added to.
- **Other targets.** JavaScript and Wasm builds gave the same digits as a native one, on 1,000 summaries of each kind.
- **Other long streams.** Chains of 100 million merges were within the allowance. So were fading streams of 20 million pairs with a step, at rising, falling and equal times. So were plain streams of 300 million with one early outlier, or with a step between 20.1 and 20.2 or between timestamps. Only a plain stream's step between adjacent F64s passed it, which is the bug above, and its skewness stayed right.
- **Calls.** Adds, batches and merges at a count of 2^63 - 1 and just below it, `s.merge(s)`, borrowed and unique records, and picking functions that fail partway, each with its own type of failure.
- `stet release` passes, and so does `stet prove deps` in a caller's project.

### For the owner to decide
README.md names each of these gaps, so they aren't bugs.
- **A sensor that settles can get a huge skewness that's only rounding.** With a half-life of 1, add 19, 20 and 21 at time 0, and then 20 at each whole time from 1. The values are symmetric, so the skewness is exactly 0. The program gives -4.5 at time 240, -4,831,838,208 at 300 and -6.1e39 at 500, with no failure. If the first three come as 19, 21 and 20, it gives 0 at each. That's within the rounding that README.md lets double every two half-lives, but it could set off an alarm, and a user might call it the "made-up number" of NOTES.md's rule 5. Should a skewness that's lost in rounding have no answer?
- **One impossible summary can make a saved one unreadable later.** In the JSON of a plain summary of (1, 1) and (3, 3), change x's `"cubes":0` to `"cubes":1`. It's read, with a skewness of 4. Add (1.5, 1.5), and it's written with no complaint, but refused when it's read back. So the failure comes a save later than its cause. The checksum asked about above would catch accidental damage at once.
- **A covariance of 0 can be `:too_large`.** Pair each x of 1e200, 2e200 and 4e200 with each y of 1e200 and 3e200, in that order, in a plain summary. It fails rather than give a wrong number, and real data is unlikely to get there, so I'd leave it.
