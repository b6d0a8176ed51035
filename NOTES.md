# Notes

## Rules that must always hold
1. A trial never passes unless the whole band is within the allowance at every required percentile, and never fails unless the whole band is above it at one of them.
2. A percentile with too few requests beyond it is never drawn, and if it's required, the trial doesn't pass.
3. Every timeout is counted, and ranks as slower than every completed request. It's never given a made-up time.
4. A different mix of requests never looks like a change in speed, and never hides one.
5. A resample takes a minute whole or leaves it out.
6. The same requests, options and seed give the same picture, in whatever order the rows come.
7. The current release's requests are set aside just outside the trial's minutes. Those change nothing but its totals, where every request and timeout is still counted, except by their counts in finding pauses.
8. There's no pass or fail unless the current log covers the trial, and each release's minutes are worth the minimum.
9. A trial that's slower than a percentage allows in more resamples than the band may leave out, at a required percentile, never passes.
10. There's no pass or fail if the trial's share changed, overall or for a type that's at least 1% of the mix.
11. With `--by-type`, a trial never passes if any type fails alone, or if it wouldn't pass without the option.
12. A type's figures and verdict are exactly those of a run on just its rows, with its allowance.
13. No request from before `--since` has any say in the verdict. It changes nothing but the totals, overall and for each type.
14. A compared type always prevents a pass if at least ten, and more than half, of the trial's requests of it time out, unless more than half of the current release's compared ones do too. With `--by-type`, that goes for a minor type too, even if its timeouts stand out only where it's judged alone.

With `--by-type`, rules 1, 2, 7 and 9 hold within each comparison: the overall one, and each type's. So one type's band can fail the trial, and a minor type that's still waiting prevents a pass only by rule 14. Rules 8 and 10 hold within each too, and if they rule out an overall verdict, the trial waits whatever the types show.

## Other rules
- "Equal proportions" means equal between the releases: both are weighted to the current release's mix in the trial's minutes. With `--mix even`, every type has the same share.
- A request type that only one release has is left out of the curve, is named, and prevents a pass, however rare it is. The other types can still fail the trial, however little of the traffic they are.
- It's a fail when the whole band is above the allowance at a required percentile. Whatever is neither a pass nor a fail is "keep waiting".
- "Beyond" means slower, so a low percentile needs no requests below it. p1 is drawn from 11 requests, and can pass.
- The band isn't widened for a short trial or for reruns. With the least data that the defaults accept, a trial that's right at the allowance passes more often than the confidence suggests, and more often still if it's rerun until it gets a verdict.
- The defaults are an allowance of 10% at p50, p90, p95 and p99, a 95% band, 10 requests beyond a percentile, and minutes that are worth 10.
- Pauses are found in one go, from the requests of every type, compared or not. The current release's count for the span includes its requests in the pauses. Its requests outside the trial's minutes are set aside before the types are matched, so a type that it has only in other minutes counts as one that it lacks. No trial request is set aside for its minute.
- Minutes aren't weighted. One stray trial request brings in all the current release's requests in its minute, and in the silence next to it unless that's a pause.
- The gap that shows a change of share is taken over all the compared types together, and then over each alone. Either way, the trial's requests in minutes that the current log misses count too, so a current log that stops early can also be reported as a change of share.
- The 90% that the current log has to cover is of all the trial's requests, and a request of any type covers its minute. A trial with no requests counts as covered.
- A release's minutes and their worth come from its compared requests: those that aren't set aside, of types that both releases have. They're counted without weights. In rounding the worth, a half goes up, and no requests are worth 0. "Minutes compared" is the plain count, and a reason only calls the requests bunched if that count is enough.
- A percentile is the fastest response with at least that much of the weight at or below it. It's found with exact fractions, and is never interpolated.
- The plot has p1 to p99, the tenths from there to p99.9, and any others that are required.
- The count of requests beyond a percentile is how many times the release's heaviest request fits in the weight beyond it. With equal weights that's the plain count by rank, so ties and timeouts count. If a type is scarcer than its share, it's fewer.
- A band that touches the allowance is within it, and no speedup is too large.
- Where only the trial's percentile is a timeout, no allowance covers it. Where both are, the shift is unknown, and that percentile can neither pass nor fail.
- Where only the current release's percentile is a timeout, the trial counts as faster, but its band still has to be within the allowance. A percentage of a timeout is 0.
- A resample is over a percentage if its trial time is more than that much slower than its own current time. A timeout in the trial is always over, and otherwise a timeout in the current release never is. Too many that are over only turn `within` into `unclear`: the band, the allowance that's shown and `too slow` don't depend on them.
- A minute is a minute of the clock. Both releases get the same drawn minutes, and each resample is weighted to the same mix again.
- If a resample misses a type altogether, that type's share counts at its worst for each edge of the band. For a percentage, it counts as for the band's top.
- The band always includes the observed shift.
- The totals of requests and timeouts are unweighted, and include the requests that weren't compared. The current release's line also says how many were set aside, if any were.
- Times are rounded to a microsecond as they're read. From 10 ms up they're shown to a tenth, but the verdict uses the full value, so a band that's shown as equal to the allowance can be too slow.
- A repeated row counts again, and a last line needs no line ending, so a log that's cut off inside a number is read as it stands.
- A row that can't be read stops the run, even if the fault is in a column that's ignored. So do repeating the column time, type or ms, naming one file as both releases, saving over an input, and asking for too few resamples for the confidence. A log with only a header means keep waiting.
- A type that's judged alone has its own span, pauses, cover and share of traffic. So a request of the current release can be compared there and set aside overall, or the other way around. Those that are compared overall decide whether the type is minor, and its place in the order.
- A type with exactly the `--minor` percentage isn't minor, and `--mix` makes no difference to which types are.
- `--allow-for` never changes the overall comparison, so a type that's within its own allowance can still fail the trial there.
- The type in `--allow-for` loses the spaces around it, as a log's does, and then has to match exactly. Naming it twice is an error even with the same allowance. Types are put in order of name by their bytes, so capitals come first.
- A panel shows a type's name as the summary does, in smaller letters if it's wide. The picture keeps at most two accents on a letter, and squeezes or stretches a line to a set width if it has characters whose width can't be guessed.
- With `--since`, every rule but those on totals and on reading rows is about the requests from that time on. An earlier request is counted as "before the cutoff", and never also as outside the trial's minutes. A type that both releases had only earlier isn't named or judged, unless `--allow-for` names it, which keeps the trial waiting.
- `--since` can cut a minute in two, and what's left of it counts as a minute. A request at exactly that time is judged. The time is read just as a log's is: spaces around it and digits past a nanosecond are dropped, and a leap second is the next second. It's shown with its fraction of a second, if it has one.
- If a minor type's timeouts prevent a pass though the overall comparison passed, the reasons begin with `Most of the trial's requests time out for`.
