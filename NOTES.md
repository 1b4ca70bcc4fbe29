# Notes

## Open questions
- SPEC.md doesn't say how a shop's summary reaches the retailer. We take it that a summary has to be able to leave its process, so it can be written as JSON or bytes.
- SPEC.md doesn't say which sample skewness it means. We give the adjusted Fisher-Pearson one (G1), as spreadsheets do.

## Rules that must always hold
1. I get the answers that the textbook two-pass formulas give, up to rounding, even if my values are huge, tiny, or large and close together.
2. Merging two summaries gives me the statistics of both streams, whichever I merge into the other.
3. Merging with an empty summary changes nothing.
4. A variance is never negative.
5. If a statistic is undefined, I'm told so, and never handed a NaN, an infinity or a made-up number.
6. A NaN or an infinity is refused, and leaves my summary as it was.
7. A summary never grows, and an update takes constant time, however long the stream.
