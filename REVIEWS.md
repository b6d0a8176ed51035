# Reviews

## 2027-01-08, at 5198aaa

One bug, which is older than `--since`. None was found in `--since` itself.

### What was tried
- 2,000 generated pairs of logs, with ties, timeouts, mixed zones, shuffled rows and cutoffs within a nanosecond of a request. Times, counts, totals, the order of types and the verdict from the table's findings matched a separate model with exact fractions. `--since` matched logs cut by hand, band included. The band itself wasn't modelled.
- Odd numbers, times, headers, quotes, line endings and names. Files that are cut short, doubled, linked or piped, and an output that can't be written.
- A picture with `--by-type`, `--since` and long and odd names, in a browser.
- Ten million requests (16 s), a year of minutes (7 s), 100,000 resamples (38 s), 50,000 types (43 s), and 10,000 types with `--by-type` (39 s).
- Steady, ramped and swinging shares of traffic, and the gaps that README.md and NOTES.md name.

### Bug 1: a steady sliver gets the opposite verdict if it leaves quiet minutes without a trial request

In each case the trial's share never changes, and the options are the defaults unless they're given. This writes the logs:

```python
from datetime import datetime, timedelta

def log(name, *stages):  # each is (minutes, requests in each, type, ms)
    with open(name + ".csv", "w") as out:
        out.write("time,type,ms\n")
        for minutes, count, kind, ms in stages:
            for minute in minutes:
                time = datetime(2027, 1, 8) + timedelta(minutes=minute)
                out.write(f"{time.isoformat()}Z,{kind},{ms}\n" * count)

day, night = range(1000), range(1000, 1440)
sliver = [(day, 1, "sign", 100), (night[::10], 1, "sign", 300)]
log("a-current", (day, 100, "sign", 100), (night, 10, "sign", 300))
log("a-trial", *sliver)

peak, rest = range(180), range(180, 4320)
log("b-current", (peak, 100, "sign", 200), (rest, 50, "sign", 100))
log("b-trial", (peak, 1, "sign", 200), (rest[::6], 1, "sign", 190),
    (rest[2::6], 1, "sign", 100), (rest[4::6], 1, "sign", 100))

log("c-current", (range(1440), 400, "auth", 100), (day, 20, "sign", 100), (night, 2, "sign", 300))
log("c-trial", (range(1440), 20, "auth", 100), *sliver)

log("d-current", (range(720), 100, "sign", 100), (range(720, 1440), 25, "sign", 100))
log("d-trial", (range(720), 1, "sign", 100), (range(720, 1440, 4), 1, "sign", 100))
```

**a. An identical trial fails.** Run `tmp/main a-current.csv a-trial.csv`. Both releases take 100 ms by day and 300 ms at night. The trial gets one request for each 100 of the current release's.
- Right answer: a pass, or at least no fail. The two are equally fast in every minute, and the two logs have exactly the same percentiles.
- The program: FAIL, with p99 at 100 ms against 300 ms, a band of +200 to +200, and no warning. With ten times the share, it passes.
- It doesn't depend on tidy data. A week of this traffic, with noisy times and each request sent to the trial with a chance of 1%, failed for 8 seeds of 8. With a chance of 20%, all 8 passed.

**b. A slower trial passes.** Run `tmp/main b-current.csv b-trial.csv`. After a peak, a third of the trial's requests take 190 ms in place of 100 ms. It's never faster, and its share is again one for each 100.
- Right answer: a fail, or at least no pass. The logs' p90s are 100 ms and 190 ms.
- The program: PASS, with p90 at 200 ms against 190 ms, a band of -10 to -10, and no warning. With twice the share, it fails.

**c. With `--by-type`, it happens to a busy trial too.** Run `tmp/main c-current.csv c-trial.csv --by-type`. The trial is identical, gets one request for each 20 of each type, and has at least 20 in every minute.
- Right answer: a pass, as without the option.
- The program: FAIL, with `Too slow when judged alone: "sign".`

**d. A change of share is reported that never happened.** Run `tmp/main d-current.csv d-trial.csv -p 50`. Every request takes 100 ms, and the share is one for each 100 all day.
- Right answer: a pass. By noon, each log has 80% of its requests.
- The program: KEEP WAITING, with `The trial's share of traffic changed: before 2027-01-08T12:00:00Z, it had 80% of its requests, and the current release 94%.`

These answers follow the written rules on which minutes are compared, so the owner has a say in the fix. They count as a bug because a steady sliver is the very use that SPEC.md describes, and a, b and c are confident and wrong.

### For the owner to decide
Each of these was seen, and looks deliberate. The most harmful come first.

1. **A ramp with a brief stage can pass a slow trial.** The current release has 100 requests a minute, which take 1,000 ms for 10 minutes and then 100 ms for 110. The trial has one a minute at 3,000 ms, and then 100 a minute, of which four take 900 ms and the rest 100 ms. It passes. With `--since` at the ramp, it fails by 800 ms at p99.
2. **So can a share that swings.** For an hour, the current release's minutes alternate between 300 requests at 200 ms and 100 at 100 ms. The trial's have 1 at 260 ms and 300 at 130 ms. It's 30% slower in every minute, and passes as 70 ms faster.
3. **A minor type that always times out can pass, even with `--by-type`.** `sign` is 0.5% of the current release's requests, and never times out there. All 180 of the trial's time out, in nine minutes of thirty. It's a PASS with `Too rare to wait for: "sign".`, though that type's own table says `too slow`.
4. **Two stray quotes hide timeouts.** With `"x` in an ignored column of one row and `y"` in a later one, the 200 timeouts between them vanish with no warning, and a FAIL becomes a PASS.
5. **Repeated rows count as evidence.** A trial of 500 requests waits for p99, and passes if each row is there twice.
6. **A trial log that's cut short can pass.** One that stops after 10 of the current log's 90 minutes does, with only the totals to show it. A last row that's cut from `144.38` to `14` is accepted too.
7. **Reruns and many types weaken the 95%.** For a trial right at the allowance, rerunning every ten minutes for two hours with `-p 50` gave a pass in 17 tries of 200. With 20 types, such a trial failed 31 tries of 40 with `--by-type`, and 5 without. An equally fast one failed none.
8. **A sliver of shared types can decide.** If a type with 99.9% of the traffic is renamed in the trial, a ping that goes from 1 ms to 2 ms fails it. And one request of a type that the trial lacks, in 30,001, prevents a pass. The reasons do name those types.
9. **Long names can't be told apart.** `/smart-id-rp/v2/authentication/document/start` and `…/status` are both shown as `"/smart-id-rp/v2/authentication/document…"`, so the summary doesn't say which one failed.
10. **The table can seem to contradict itself.** 110.04 ms against 100 ms shows a band of `+10 to +10`, an allowance of `+10`, and `too slow`.
11. **A bad `--since` is ignored if a good one follows,** as in `--since junk --since 2027-01-08T07:30:00Z`.

## 2027-01-08, at fe22fe8

A second review of the same code, which looked where the first didn't. It found one more bug. Bugs and gaps are numbered on from the first review's.

### What was tried
- The band. On 1,960 generated pairs of logs, the table's bands and findings and the verdict matched a separate exact model that was given the same random draws. They had ties, timeouts, both mixes, both kinds of allowance, and in half of them resamples that miss a type. The drawn band, curve and allowance had the right number of points, in the right order on the scale.
- How often the band is wrong. At p99, a trial right at the allowance passed 5 tries of 200 with two hours of traffic, and 8 of 200 with the least that's accepted.
- Mixes that change during the trial, and the gaps in NOTES.md that the first review didn't list.
- The limits of the numeric options, 3,000 damaged logs, decimal commas, byte order marks, names that XML forbids, and the years 1 and 9999. Nothing panicked, and every SVG parsed. Four pictures with timeouts, wide names and p99.999 were looked at in a browser.
- A log replaced while it's read, six runs saving to one file, an output that's a hard link to an input, and one core against four.
- Two million requests that are all tied, in awkward orders, or each of its own type (under 3 s each). The slowest run had 1,000 types whose times don't overlap, with `--mix even` (24 s).

### Bug 2: a mix that changes during the trial hides a slowdown, or fakes one

In both cases the trial has exactly 100 requests in every minute, and the current release 1,000. Both have both types in every minute, so unlike in bug 1, nothing is set aside. `sign` is slower in the second hour, for both releases. This writes the logs:

```python
def log(name, total, *hours):  # each is (signs in a minute, their ms)
    with open(name + ".csv", "w") as out:
        out.write("time,type,ms\n")
        for hour, (signs, ms) in enumerate(hours):
            for minute in range(60):
                time = f"2027-01-08T{hour:02}:{minute:02}:00Z"
                out.write(f"{time},sign,{ms}\n" * signs + f"{time},auth,100\n" * (total - signs))

log("a-current", 1000, (300, 300), (300, 600))
log("a-trial", 100, (50, 450), (1, 900))

log("b-current", 1000, (160, 300), (160, 600))
log("b-trial", 100, (8, 300), (24, 600))
```

**a. A slower trial passes.** Run `tmp/main a-current.csv a-trial.csv`. `sign` is 30% of the current release's traffic, and the trial is 50% slower at it in every minute.
- Right answer: a fail, or at least no pass. At the current release's mix, p90, p95 and p99 go from 600 ms to 900 ms.
- The program: PASS, with all three at 600 ms against 450 ms, a band of -150 to -150, and no warning. With 50 signs a minute in both hours, and the same times, it fails. With `--by-type`, it waits.

**b. An identical trial fails.** Run `tmp/main b-current.csv b-trial.csv`. Each type is equally fast in both releases in every minute. `sign` goes from 8% to 24% of the trial's requests, and is 16% of each whole log.
- Right answer: a pass, or at least no fail. Only the mix differs.
- The program: FAIL, with p90 at 300 ms against 600 ms, a band of +300 to +300, and no warning. With 24 signs a minute in both hours, it passes. With `--by-type`, it still fails, though neither type does.

It doesn't depend on tidy data. With noisy times and randomly drawn types, a passed and b failed for 8 seeds of 8, and with the steady mixes above, all got the right verdict. A milder a, in which `sign` is 15% slower and falls from 28% to 4% against a steady 16%, also passed for all 8.

These answers follow NOTES.md's lines that minutes aren't weighted, and that a change of share is looked for over all the types together, so the owner has a say in the fix. They count as a bug because its rule 4 rules them out: "A different mix of requests never looks like a change in speed, and never hides one."

### For the owner to decide
Each of these was seen, and looks deliberate. The most harmful come first.

12. **A few stray requests can pass a slow trial.** For 100 minutes, the current release has 1,000 requests a minute at 100 ms, and the trial has 50, of which two take 1,500 ms. Earlier, in eight bad minutes when both took 2,000 ms, the trial had one request a minute. With those 8 rows among its 5,008, it passes as 500 ms faster at p99. Without them, it fails by 1,400 ms. This is gap 1 without a ramp, since a health check is enough.
13. **A current log that ends a little early can fail a healthy trial.** The trial takes 100 ms for 97 minutes, and 300 ms in a rush of 10 more that the current log doesn't reach. That's within the 90% of cover, so it FAILS by +200 ms at p99, and no reason mentions the missed minutes. With the whole current log, it passes.
14. **A trial can pass though half of its requests time out.** `sign` is 0.5% of the current release's requests. In the trial it always times out, and is half of the traffic, as it might be if callers retry. It's a PASS, with only `12,000 requests, 6,000 timeouts` in the summary to show it.
15. **Slow spells that outlast a minute make the band far too narrow.** A two-hour trial is right at the allowance, but its speed wanders by about 10%, and changes each half hour. With `-p 50`, it passed 54 tries of 200 and failed 67. When the speed changed each minute, it passed 4 and failed 8. README.md doesn't warn of this.
16. **A batch job blocks both verdicts.** A quick type has 3% of both releases' requests, all in one minute of 120. An identical trial with no timeouts gets a band of `-∞ to +∞` at p99, and waits. So does one in which 4% of the other requests time out. No reason names the type.
17. **With `--mix even`, one rare request blocks a fail.** A trial with 12,000 timeouts and one request of another shared type waits, with `Too few requests lie beyond p50`. Again no reason names the type.
18. **A trial that goes silent can pass.** One that logs nothing for the middle 100 of 120 minutes does, as if it had been down. Only the totals show it, as in gap 6.
19. **Over 1% of timeouts in both releases leaves p99 undecided for good.** A rise from 1.5% to 5% waits, with `The band crosses the allowance at p99.`
20. **A pass can rest on one minute of the main type.** `sign` is 90% of the mix. The trial has 1,000 in one minute and one in each of nine others. Another type's steady traffic makes its minutes worth enough, and it passes.
21. **`-p 0.99` means p0.99.** Someone who writes p99 as a fraction gets a PASS for a trial in which 95% of the requests time out.
22. **An error leaves the last picture in place.** After a run that exits with 2, the file that `-o` names still shows an earlier run's PASS.
