# Notes

A request is *compared* if it isn't before `--since` or set aside, and both releases then have its type.

## Rules that must always hold
1. A trial never passes unless the whole band is within the allowance at every required percentile, and never fails unless the whole band is above it at one of them.
2. A trial that's slower than a percentage allows in more resamples than the band may leave out above its top, at a required percentile, never passes.
3. A percentile with too few requests beyond it is never drawn, and if it's required, the trial doesn't pass.
4. Every timeout is counted, and ranks as slower than every completed request. It's never given a made-up time.
5. A different mix of requests never looks like a change in speed, and never hides one.
6. A resample takes a minute whole or leaves it out.
7. The same requests, options and seed give the same picture, in whatever order the rows come.
8. Just the current release's requests outside the trial's minutes are set aside. They count only in its totals and in finding pauses.
9. There's no pass or fail unless the current log covers the trial, each release's minutes are worth the minimum, and the trial's share is steady, overall and for each type that's at least 1% of the mix.
10. A compared type always prevents a pass if at least ten, and more than half, of the trial's requests of it time out, unless more than half of the current release's compared ones do too. That never causes or prevents a fail. With `--by-type`, even a minor type does so, and even if its timeouts stand out only where it's judged alone.
11. With `--by-type`, a type's figures and verdict are exactly those of a run on just its rows, with its allowance. A trial never passes if any type fails alone, or if it wouldn't pass without the option.
12. No request from before `--since` has any say in the verdict. It changes nothing but the totals, overall and for each type.

With `--by-type`, rules 1, 2, 3, 8 and 9 hold within each comparison: the overall one, and each type's.

## Other rules

### Input
- Response times are rounded to a microsecond as they're read. A last line needs no line ending, and a log with only a header means keep waiting.
- A row that can't be read stops the run, even if it's before `--since`, or the fault is in a column that's ignored. A quoted cell has to be closed on its own line.
- It's also an error to repeat the column time, type or ms, to name one file as both releases, to save over an input, or to ask for too few resamples for the confidence.

### Minutes
- A minute is a minute of the clock. The trial's minutes run from its first request's to its last's, less any pauses.
- A whole run of minutes without a trial request is a pause if the trial was due more than 30 requests in it. That's the trial's count of requests, times the current release's in the run, divided by the current release's in the whole span, pauses included. Pauses are found in one go, from the requests of every type.
- Requests are set aside before the types are matched and the mix is taken, so a type that the current release has only in other minutes is one that it lacks. A type that either release lacks is left out of the curve, and prevents a pass however rare it is.
- Cover is of all the trial's requests, and a current request of any type covers its minute. A trial with no requests counts as covered.
- A release's minutes are worth the square of its count of compared requests, divided by the sum of the squares of each minute's count, without weights. That's rounded to a whole number, with a half going up, and no requests are worth 0. "Minutes compared" is the plain count, and a reason only calls the requests bunched if that count is enough.

### A change of share
- At the end of each minute, take the part of its compared requests that each release has had so far, without weights. The gap is the largest difference between the two, either way. The share has changed if the gap is more than 0.1, and also more than 2 divided by the square root of the smaller release's count.
- The gap is taken over all the compared types together, and if that's steady, over each type in rule 9 alone. The trial's requests in minutes that the current log misses count too, so a current log that stops early can also be reported as a change of share.
- The reason gives the end of the earliest minute with that gap, in UTC, and the parts as whole percentages, with a half going up. Of the types that changed, it names the one with the most compared requests in the current release, and then the first by name.

### Percentiles, bands and the allowance
- A percentile is the fastest response with at least that much of the weight at or below it. It's found with exact fractions, and is never interpolated. The plot has p1 to p99, the tenths from there to p99.9, and any others that are required.
- The count of requests beyond a percentile is how many times the release's heaviest request fits in the weight beyond it. With equal weights that's the plain count by rank, so ties and timeouts count. "Beyond" means slower, so p1 is drawn from 11 requests, and can pass.
- Both releases get the same drawn minutes, and each resample is weighted to the same mix again. If one misses a type altogether, that type's share counts at its worst for each edge of the band. For a percentage, it counts as for the band's top.
- No speedup is too large. Where only the current release's percentile is a timeout, the trial counts as faster, but its band still has to be within the allowance, and a percentage of a timeout is 0.
- Where only the trial's percentile is a timeout, no allowance covers it. Where both are, the shift is unknown, and that percentile can neither pass nor fail.
- For rule 2, a resample is over if its trial time is more than the percentage slower than its own current time. A timeout in the trial is always over, and otherwise a timeout in the current release never is. With the defaults, 24 may be over. More only turn `within` into `unclear`: the band, the allowance that's shown and `too slow` don't depend on them.

### Totals and reasons
- The totals of requests and timeouts are unweighted. They also say how many requests were before the cutoff, and how many others were set aside, if any were.
- Rule 10's reason is a comparison's last. If it's about a minor type and the overall comparison passed, it comes first, before the other reasons about types.

### `--by-type`
- The trial waits if rule 9 holds back the overall comparison, whatever the types show. Otherwise it fails if that comparison or any type does. It passes if that comparison and every type that isn't minor do, rule 10 allows it, and every type that `--allow-for` names is compared. Anything else waits.
- Just the types that are compared overall are judged. Alone, each has its own span, pauses, cover and share of traffic, so a request can be compared there and set aside overall, or the other way around.
- The requests that are compared overall decide whether a type is minor, whatever `--mix` is. A type that `--allow-for` names is never minor.
- Types that fail are listed first, then waiting ones that aren't minor, then passes, and then the rest. Within each group, they go by the current release's requests that are compared overall, from the most, and then by the bytes of their names, so capitals come first.
- `--allow-for` never changes the overall comparison, so a type that's within its own allowance can still fail the trial there.
- `--allow-for` splits at its last `=`. The type loses the spaces around it, as a log's does, and then has to match exactly. Naming it twice is an error, even with the same allowance.
- A panel shows a type's name as the summary does, in smaller letters if it's wide. There and in any picture's reasons, a letter keeps at most two accents, and a line is squeezed or stretched to a set width if it has characters whose width can't be guessed.

### `--since`
- Every rule but those on totals and on reading rows is about the requests from that time on. So a type that both releases had only earlier isn't named or judged, unless `--allow-for` names it, which keeps the trial waiting.
- The cutoff can split a minute, and what's left of it counts as a minute. A request at exactly that time is judged.
- The time is read just as a log's is: spaces around it and digits past a nanosecond are dropped, and a leap second is the next second. The summary and the picture show it in UTC, with its fraction of a second if it has one.
