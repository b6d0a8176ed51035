# Reviews

## 2027-01-08, at 5198aaa

One bug, which is older than `--since`. None was found in `--since` itself.

### What was tried
- 2,000 generated pairs of logs, with ties, timeouts, mixed zones, shuffled rows and cutoffs within a nanosecond of a request. Times, counts, totals, the order of types and the verdict from the table's findings matched a separate model with exact fractions. `--since` matched logs cut by hand, band included. The band itself wasn't modelled.
- Odd numbers, times, headers, quotes, line endings and names. Files that are cut short, doubled, linked or piped, and an output that can't be written.
- A picture with `--by-type`, `--since` and long and odd names, in a browser.
- Ten million requests (16 s), a year of minutes (7 s), 100,000 resamples (38 s), 50,000 types (43 s), and 10,000 types with `--by-type` (39 s).
- Steady, ramped and swinging shares of traffic, and the gaps that README.md and NOTES.md name.

### Bug 1: a steady sliver gets the opposite verdict if it leaves quiet minutes without a trial request

In each case the trial's share never changes, and the options are the defaults unless they're given. This writes the logs:

```python
from datetime import datetime, timedelta

def log(name, *stages):  # each is (minutes, requests in each, type, ms)
    with open(name + ".csv", "w") as out:
        out.write("time,type,ms\n")
        for minutes, count, kind, ms in stages:
            for minute in minutes:
                time = datetime(2027, 1, 8) + timedelta(minutes=minute)
                out.write(f"{time.isoformat()}Z,{kind},{ms}\n" * count)

day, night = range(1000), range(1000, 1440)
sliver = [(day, 1, "sign", 100), (night[::10], 1, "sign", 300)]
log("a-current", (day, 100, "sign", 100), (night, 10, "sign", 300))
log("a-trial", *sliver)

peak, rest = range(180), range(180, 4320)
log("b-current", (peak, 100, "sign", 200), (rest, 50, "sign", 100))
log("b-trial", (peak, 1, "sign", 200), (rest[::6], 1, "sign", 190),
    (rest[2::6], 1, "sign", 100), (rest[4::6], 1, "sign", 100))

log("c-current", (range(1440), 400, "auth", 100), (day, 20, "sign", 100), (night, 2, "sign", 300))
log("c-trial", (range(1440), 20, "auth", 100), *sliver)

log("d-current", (range(720), 100, "sign", 100), (range(720, 1440), 25, "sign", 100))
log("d-trial", (range(720), 1, "sign", 100), (range(720, 1440, 4), 1, "sign", 100))
```

**a. An identical trial fails.** Run `tmp/main a-current.csv a-trial.csv`. Both releases take 100 ms by day and 300 ms at night. The trial gets one request for each 100 of the current release's.
- Right answer: a pass, or at least no fail. The two are equally fast in every minute, and the two logs have exactly the same percentiles.
- The program: FAIL, with p99 at 100 ms against 300 ms, a band of +200 to +200, and no warning. With ten times the share, it passes.
- It doesn't depend on tidy data. A week of this traffic, with noisy times and each request sent to the trial with a chance of 1%, failed for 8 seeds of 8. With a chance of 20%, all 8 passed.

**b. A slower trial passes.** Run `tmp/main b-current.csv b-trial.csv`. After a peak, a third of the trial's requests take 190 ms in place of 100 ms. It's never faster, and its share is again one for each 100.
- Right answer: a fail, or at least no pass. The logs' p90s are 100 ms and 190 ms.
- The program: PASS, with p90 at 200 ms against 190 ms, a band of -10 to -10, and no warning. With twice the share, it fails.

**c. With `--by-type`, it happens to a busy trial too.** Run `tmp/main c-current.csv c-trial.csv --by-type`. The trial is identical, gets one request for each 20 of each type, and has at least 20 in every minute.
- Right answer: a pass, as without the option.
- The program: FAIL, with `Too slow when judged alone: "sign".`

**d. A change of share is reported that never happened.** Run `tmp/main d-current.csv d-trial.csv -p 50`. Every request takes 100 ms, and the share is one for each 100 all day.
- Right answer: a pass. By noon, each log has 80% of its requests.
- The program: KEEP WAITING, with `The trial's share of traffic changed: before 2027-01-08T12:00:00Z, it had 80% of its requests, and the current release 94%.`

These answers follow the written rules on which minutes are compared, so the owner has a say in the fix. They count as a bug because a steady sliver is the very use that SPEC.md describes, and a, b and c are confident and wrong.

### For the owner to decide
Each of these was seen, and looks deliberate. The most harmful come first.

1. **A ramp with a brief stage can pass a slow trial.** The current release has 100 requests a minute, which take 1,000 ms for 10 minutes and then 100 ms for 110. The trial has one a minute at 3,000 ms, and then 100 a minute, of which four take 900 ms and the rest 100 ms. It passes. With `--since` at the ramp, it fails by 800 ms at p99.
2. **So can a share that swings.** For an hour, the current release's minutes alternate between 300 requests at 200 ms and 100 at 100 ms. The trial's have 1 at 260 ms and 300 at 130 ms. It's 30% slower in every minute, and passes as 70 ms faster.
3. **A minor type that always times out can pass, even with `--by-type`.** `sign` is 0.5% of the current release's requests, and never times out there. All 180 of the trial's time out, in nine minutes of thirty. It's a PASS with `Too rare to wait for: "sign".`, though that type's own table says `too slow`.
4. **Two stray quotes hide timeouts.** With `"x` in an ignored column of one row and `y"` in a later one, the 200 timeouts between them vanish with no warning, and a FAIL becomes a PASS.
5. **Repeated rows count as evidence.** A trial of 500 requests waits for p99, and passes if each row is there twice.
6. **A trial log that's cut short can pass.** One that stops after 10 of the current log's 90 minutes does, with only the totals to show it. A last row that's cut from `144.38` to `14` is accepted too.
7. **Reruns and many types weaken the 95%.** For a trial right at the allowance, rerunning every ten minutes for two hours with `-p 50` gave a pass in 17 tries of 200. With 20 types, such a trial failed 31 tries of 40 with `--by-type`, and 5 without. An equally fast one failed none.
8. **A sliver of shared types can decide.** If a type with 99.9% of the traffic is renamed in the trial, a ping that goes from 1 ms to 2 ms fails it. And one request of a type that the trial lacks, in 30,001, prevents a pass. The reasons do name those types.
9. **Long names can't be told apart.** `/smart-id-rp/v2/authentication/document/start` and `…/status` are both shown as `"/smart-id-rp/v2/authentication/document…"`, so the summary doesn't say which one failed.
10. **The table can seem to contradict itself.** 110.04 ms against 100 ms shows a band of `+10 to +10`, an allowance of `+10`, and `too slow`.
11. **A bad `--since` is ignored if a good one follows,** as in `--since junk --since 2027-01-08T07:30:00Z`.
