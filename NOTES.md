# Notes

## Open questions
- **What are "equal proportions"?** They're taken to be equal between the releases: both are weighted to the current release's mix, which is what users really send. `--mix even` gives the other reading, in which every type has the same share.
- **What if a request type appears in only one release?** No weighting can match it. It's left out of the curve, is named, and prevents a pass, however rare it is. The other types can still fail the trial.
- **When is it a fail?** The spec only defines a pass. It's a fail when the whole band is above the allowance at a required percentile. Whatever is neither is "keep waiting".
- **How many minutes make a band?** Resampling a single minute gives a band of no width, so there's neither a pass nor a fail until each release has requests in 10 minutes (`--min-minutes`).
- **What are the service's numbers?** The spec gives none. The defaults are an allowance of 10% at p50, p90, p95 and p99, a 95% band, and 10 requests beyond a percentile.

## Rules that must always hold
1. A trial never passes unless the whole band is within the allowance at every required percentile, and never fails unless the whole band is above it at one of them.
2. A percentile with too few requests beyond it is never drawn, and if it's required, the trial doesn't pass.
3. Every timeout is counted, and ranks as slower than every completed request. It's never given a made-up time.
4. A different mix of requests never looks like a change in speed, and never hides one.
5. A resample takes a minute whole or leaves it out.
6. The same requests, options and seed give the same picture, in whatever order the rows come.
