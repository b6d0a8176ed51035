# Notes

## Open questions
- **What are "equal proportions"?** They're taken to be equal between the releases: both are weighted to the current release's mix, which is what users really send. `--mix even` gives the other reading, in which every type has the same share.
- **What if a request type appears in only one release?** No weighting can match it. It's left out of the curve, is named, and prevents a pass, however rare it is. The other types can still fail the trial.
- **When is it a fail?** The spec only defines a pass. It's a fail when the whole band is above the allowance at a required percentile. Whatever is neither is "keep waiting".
- **How many minutes make a band?** Resampling a single minute gives a band of no width, so there's neither a pass nor a fail until each release has requests in 10 minutes (`--min-minutes`).
- **What are the service's numbers?** The spec gives none. The defaults are an allowance of 10% at p50, p90, p95 and p99, a 95% band, and 10 requests beyond a percentile.

## Rules that must always hold
1. A trial never passes unless the whole band is within the allowance at every required percentile, and never fails unless the whole band is above it at one of them.
2. A percentile with too few requests beyond it is never drawn, and if it's required, the trial doesn't pass.
3. Every timeout is counted, and ranks as slower than every completed request. It's never given a made-up time.
4. A different mix of requests never looks like a change in speed, and never hides one.
5. A resample takes a minute whole or leaves it out.
6. The same requests, options and seed give the same picture, in whatever order the rows come.

## Other rules
- A percentile is the fastest response with at least that much of the weight at or below it. It's found with exact fractions, and is never interpolated.
- The plot has p1 to p99, the tenths from there to p99.9, and any others that are required.
- The count of requests beyond a percentile is how many times the release's heaviest request fits in the weight beyond it. With equal weights that's the plain count by rank, so ties and timeouts count. If a type is scarcer than its share, it's fewer.
- A band that touches the allowance is within it, and no speedup is too large.
- Where only the trial's percentile is a timeout, no allowance covers it. Where both are, the shift is unknown, and that percentile can neither pass nor fail.
- A percentage allowance is taken of the current release's observed time, and isn't resampled. Where that time is a timeout it's 0, and any completed trial counts as faster.
- A minute is a minute of the clock. Both releases get the same drawn minutes, and each resample is weighted to the same mix again.
- Every row is used, even if the logs cover different hours. For a fair comparison, give both the same hours.
- If a resample misses a type altogether, that type's share counts at its worst for each edge of the band.
- The band always includes the observed shift.
- The totals of requests and timeouts are unweighted, and include types that couldn't be compared.
- Times are rounded to a microsecond as they're read. From 10 ms up they're shown to a tenth, but the verdict uses the full value.
- A row that can't be read stops the run. So do naming one file as both releases, saving over an input, and asking for too few resamples for the confidence. A log with only a header means keep waiting.
