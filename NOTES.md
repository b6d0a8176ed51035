# Notes

## Open questions
- **Should the band be wider for short trials and for reruns?** A trial that's right at the allowance should pass 2.5% of the time. On made-up traffic with the least data that the defaults accept, it passed about 5% of the time at p50 and 8% at p99. Rerun every five minutes for two hours until it got a verdict, it passed 14% of the time at p50. Higher defaults would lower these, and delay each verdict.
- **What are "equal proportions"?** They're taken to be equal between the releases: both are weighted to the current release's mix, which is what users really send. `--mix even` gives the other reading, in which every type has the same share.
- **What if a request type appears in only one release?** No weighting can match it. It's left out of the curve, is named, and prevents a pass, even if it's one request in 30,000. The other types can still fail the trial, even if they're 0.1% of the traffic. The alternative is to count the missing share at its worst, so that it matters only as much as it weighs.
- **When is it a fail?** The spec only defines a pass. It's a fail when the whole band is above the allowance at a required percentile. Whatever is neither is "keep waiting".
- **Does a low percentile need requests below it too?** "Beyond" is taken to mean slower, so p1 is drawn from 11 requests, and can pass if it's required, though it's just the fastest of them.
- **What are the service's numbers?** The spec gives none. The defaults are an allowance of 10% at p50, p90, p95 and p99, a 95% band, and 10 requests beyond a percentile.

## Rules that must always hold
1. A trial never passes unless the whole band is within the allowance at every required percentile, and never fails unless the whole band is above it at one of them.
2. A percentile with too few requests beyond it is never drawn, and if it's required, the trial doesn't pass.
3. Every timeout is counted, and ranks as slower than every completed request. It's never given a made-up time.
4. A different mix of requests never looks like a change in speed, and never hides one.
5. A resample takes a minute whole or leaves it out.
6. The same requests, options and seed give the same picture, in whatever order the rows come.
7. The current release's requests outside the trial's minutes change nothing but its totals, where every request and timeout is still counted.
8. There's no pass or fail unless the current log covers the trial, and each release's minutes are worth the minimum.
9. A trial that's slower than a percentage allows in more resamples than the band may leave out, at a required percentile, never passes.

## Other rules
- The trial's minutes are those in which its log has a request of any type. The current release's other requests are set aside before the types are matched, so a type that it has only in other minutes counts as one that it lacks. No trial request is set aside for its minute.
- The 90% that the current log has to cover is of all the trial's requests, and a request of any type covers its minute. A trial with no requests counts as covered.
- A release's minutes and their worth come from its compared requests: those that aren't set aside, of types that both releases have. They're counted without weights. A worth of exactly a half rounds up, and no requests are worth 0. "Minutes compared" is the plain count, and a reason only calls the requests bunched if that count is enough.
- A percentile is the fastest response with at least that much of the weight at or below it. It's found with exact fractions, and is never interpolated.
- The plot has p1 to p99, the tenths from there to p99.9, and any others that are required.
- The count of requests beyond a percentile is how many times the release's heaviest request fits in the weight beyond it. With equal weights that's the plain count by rank, so ties and timeouts count. If a type is scarcer than its share, it's fewer.
- A band that touches the allowance is within it, and no speedup is too large.
- Where only the trial's percentile is a timeout, no allowance covers it. Where both are, the shift is unknown, and that percentile can neither pass nor fail.
- Where only the current release's percentile is a timeout, the trial counts as faster, but its band still has to be within the allowance. A percentage of a timeout is 0.
- A resample is over a percentage if its trial time is more than that much slower than its own current time. A timeout in the trial is always over, and otherwise a timeout in the current release never is. Too many that are over only turn `within` into `unclear`: the band, the allowance that's shown and `too slow` don't depend on them.
- A minute is a minute of the clock. Both releases get the same drawn minutes, and each resample is weighted to the same mix again.
- If a resample misses a type altogether, that type's share counts at its worst for each edge of the band. For a percentage, it counts as for the band's top.
- The band always includes the observed shift.
- The totals of requests and timeouts are unweighted, and include the requests that weren't compared. The current release's line also says how many were set aside, if any were.
- Times are rounded to a microsecond as they're read. From 10 ms up they're shown to a tenth, but the verdict uses the full value, so a band that's shown as equal to the allowance can be too slow.
- A repeated row counts again, and a last line needs no line ending, so a log that's cut off inside a number is read as it stands. A quoted cell can span lines, so two stray quotes can hide the rows between them.
- A row that can't be read stops the run, even if the fault is in a column that's ignored. So do repeating the column time, type or ms, naming one file as both releases, saving over an input, and asking for too few resamples for the confidence. A log with only a header means keep waiting.
