# Notes

## Open questions
- **Is a shorter `FadingSummary.from_stand_in` worth one `stet accept` in some of your programs?** If its steps change at all, `stet check` fails with `old-bytes` in any program whose saved/ folder records a `FadingPairSummary`, even though every summary reads as before. Stet's copy of the type in that folder leaves out a claim that the comparison needs. The program compiles again after the `stet accept …:same` that the errors print. Your programs have to go on compiling, so for now the function keeps its steps.

## Rules that must always hold
These hold of plain and fading summaries alike.

1. I get the answers that the textbook two-pass formulas give, up to rounding, even if my values are huge, tiny, or large and close together. The error doesn't grow with the stream, for heights or anything else. In a fading summary the averages are weighted, and a weight depends on its measurement's age alone, in whatever order my measurements arrive. So a wild reading fades like any other, and a long silence doesn't spoil what follows. A measurement over 500 half-lives old may count for less, or for nothing.
2. Merging two summaries gives me the statistics of both streams, however they were split, and whichever I merge into the other.
3. Merging with an empty summary changes nothing. A fading one has to have the same half-life.
4. A variance is never negative.
5. If a statistic has no answer, I'm told why, in words that are true, and never handed a NaN, an infinity or a made-up number. The reason is one of the three that my programs match on. The line has a height at every finite x if the slope is defined, and otherwise at none, for the slope's reason. A fading skewness is never only rounding, however my measurements are ordered, split, merged, written and read back. It's right to within 0.001 of its scale, or else `:too_large`, and is only withheld like that if its natural size is over a million times its scale, or it doesn't fit in an F64.
6. A NaN or an infinity is refused, and leaves my summary as it was. That goes for a value, a time and the x of a height, whether or not there's a line.
7. A summary never grows, and an update takes constant time, however long the stream.
8. A summary of real measurements that I write reads back exactly. One that's outside DETAILS.md's limits is refused, and a fading one is never read as a plain one, nor the reverse. Those that earlier versions wrote, as JSON or bytes, stay readable and give the answers that they gave. They're taken at their word, even where rule 5 would withhold a skewness, as digits that they've lost can't be got back.
9. A half-life is finite and above zero. Fading summaries with different half-lives are never merged, even if one is empty.
10. Asking for the line's height never changes my summary. In a fading one, the x that I ask about isn't a time, and fades nothing.

## Other rules
- A statistic that's too small for an F64, such as the variance of values near 1e-200, rounds to 0 and isn't reported as a failure.
- Values are equal only if they're exactly equal, and 0 equals -0. Values that differ in their last digit have a skewness and a line.
- A fading skewness is withheld once its natural size is about 1e8 times its scale, even if the number would have been right. Just where depends a little on the order of the measurements. `:too_few` and `:no_spread` both come before that.
- A failure of the caller's own picking function passes through, and none of that batch is taken in.
- A written summary's mean and sums are scaled, and are only meant for this package to read.
- If a merge has both different half-lives and too many measurements, the reason given is the half-lives. A bad half-life is also reported before a bad record.
