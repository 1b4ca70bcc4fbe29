# Notes

## Open questions
None.

## Rules that must always hold
1. I get the answers that the textbook two-pass formulas give, up to rounding, even if my values are huge, tiny, or large and close together, and however long the stream. The error doesn't grow with the stream, for heights or anything else.
2. Merging two summaries gives me the statistics of both streams, whichever I merge into the other.
3. Merging with an empty summary changes nothing.
4. A variance is never negative.
5. If a statistic has no answer, I'm told why, in words that are true, and never handed a NaN, an infinity or a made-up number.
6. A NaN or an infinity is refused, and leaves my summary as it was.
7. A summary never grows, and an update takes constant time, however long the stream.
8. A summary of real measurements that I write reads back exactly, and one that's outside README.md's limits is refused.
9. In a fading summary, a measurement's weight depends on its age alone. I get the weighted two-pass answers, in whatever order my measurements arrive, and however they're split and merged. That's up to rounding, and a measurement over 500 half-lives old may count for less, or for nothing.
10. A wild reading fades like any other, and a long silence doesn't spoil what follows.
11. A half-life is finite and above zero. Fading summaries with different half-lives are never merged, even if one is empty.
12. A fading summary is never read as a plain one, nor the reverse.
13. Summaries that I've already written, as JSON or bytes, stay readable, and give the answers that they gave. They're taken at their word, as digits that they've lost can't be got back.
14. Asking for the line's height never changes my summary. In a fading one, the x that I ask about isn't a time, and fades nothing.
15. The line has a height at every finite x if the slope is defined, and otherwise at none, for the slope's reason. An x that isn't finite is refused, whether or not there's a line.
16. I'm never handed a fading skewness that's only rounding, in whatever order my measurements arrive, and however they're split, merged, written and read back. It's right to within 0.001 of its scale, or else `:too_large`, and is only withheld like that if its natural size is over a million times its scale, or it doesn't fit in an F64. For a summary from an earlier version, rule 13 comes first.
17. There's no new reason for having no answer, as my programs match on the ones that there are.

Rules 1 to 8 hold of fading summaries too, with weighted averages in the formulas. There, rule 3 is about an empty summary with the same half-life, and rule 6 covers times as well as values.

## Other rules
- A statistic that's too small for an F64, such as the variance of values near 1e-200, rounds to 0 and isn't reported as a failure.
- Values are equal only if they're exactly equal, and 0 equals -0. Values that differ in their last digit have a skewness and a line.
- A height is only too large if it doesn't fit itself. It may fit when the slope or the intercept doesn't.
- If there are too few measurements and they're also all equal, the reason given is `:too_few`. That and `:no_spread` both come before a skewness that's lost in rounding.
- A fading skewness is withheld once its natural size is about 1e8 times its scale, even if the number would have been right. Just where depends a little on the order of the measurements.
- A failure of the caller's own picking function passes through, and none of that batch is taken in.
- A written summary includes its stream's lowest and highest values as they are. Its other numbers are scaled, and are only meant for this package to read.
- If a merge has both different half-lives and too many measurements, the reason given is the half-lives. A bad half-life is also reported before a bad record.
- A fading summary's lowest and highest values never fade, so a written one still shows a wild reading that no longer counts.
