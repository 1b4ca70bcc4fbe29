# Notes

## Open questions
- SPEC.md doesn't say how a shop's summary reaches the retailer. We take it that a summary has to be able to leave its process, so it can be written as JSON or bytes.
- SPEC.md doesn't say which sample skewness it means. We give the adjusted Fisher-Pearson one (G1), as spreadsheets do.
- Should reading hold a `Summary` to the exact limits on its mean, variance and skewness, as it does a correlation? Today a made-up report can spoil a saved total. `{"count":2,"lowest":0,"highest":1,"center":[0,0],"squares":1,"cubes":2}` is read, and after `add(1.0)` it's written as a summary that's refused. Exact limits would refuse the report in the first place, but `stet accept` allows them only if old data is given up (`Summary:lost`). We leave that to the owner, and keep the looser limits that README.md lists.
- Should callers be able to compare summaries with `==`? Today they can only compare statistics. Two summaries of the same measurements can differ in their last digits, so `==` could mislead.

## Rules that must always hold
1. I get the answers that the textbook two-pass formulas give, up to rounding, even if my values are huge, tiny, or large and close together, and however long the stream.
2. Merging two summaries gives me the statistics of both streams, whichever I merge into the other.
3. Merging with an empty summary changes nothing.
4. A variance is never negative.
5. If a statistic is undefined, I'm told so, and never handed a NaN, an infinity or a made-up number.
6. A NaN or an infinity is refused, and leaves my summary as it was.
7. A summary never grows, and an update takes constant time, however long the stream.
8. A summary of real measurements that I write reads back exactly, and one that's outside README.md's limits is refused.

## Other rules
- A statistic that's too small for an F64, such as the variance of values near 1e-200, rounds to 0 and isn't reported as a failure.
- Values are equal only if they're exactly equal, and 0 equals -0. Values that differ in their last digit have a skewness and a line.
- If there are too few measurements and they're also all equal, the reason given is `:too_few`.
- A failure of the caller's own picking function passes through, and none of that batch is taken in.
- A written summary includes its stream's lowest and highest values as they are. Its other numbers are scaled, and are only meant for this package to read.
