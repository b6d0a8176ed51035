#!/bin/sh
# Runs the built program, $PROGRAM, on large logs. It starts in an empty folder.
set -eu

# A whole day, with about two million requests.
python3 "$(dirname "$0")/../examples/make_logs.py" . 1440 1400
"$PROGRAM" current.csv healthy.csv -o day.svg
grep -q ">2,016,000 requests, $(grep -c timeout current.csv) timeouts, 1,440 minutes" day.svg
"$PROGRAM" current.csv healthy.csv -o day.svg --by-type 2> summary
[ "$(grep -c '^Type ".*": PASS$' summary)" = 3 ]

# Just its second half is judged, and the totals are still of the whole day.
"$PROGRAM" current.csv healthy.csv -o day.svg --since 2027-01-08T21:00:00+02:00
totals="2,016,000 requests, $(grep -c timeout current.csv) timeouts, 720 minutes compared"
grep -q ">$totals, 1,008,000 requests before the cutoff<" day.svg

# A sliver that misses most minutes is compared with all of the day but its pause of four hours.
awk 'NR == 1 || (NR % 4200 == 1 && !/T1[2-5]:/)' current.csv > sliver.csv
"$PROGRAM" current.csv sliver.csv -o day.svg -p 50 --allow 50%
grep -q '1,196 minutes compared, 341,600 requests outside' day.svg

# Every request has a type of its own, so most percentiles land on an exact tie of weights.
awk 'NR == 1 { print } NR > 1 && NR % 1008 == 1 { $2 = "t" NR; print }' FS=, OFS=, current.csv > types.csv
cp types.csv same.csv
code=0
"$PROGRAM" types.csv same.csv -o types.svg || code=$?
[ "$code" = 3 ]
grep -q '>2,000 requests' types.svg

# Each of them is judged, though only six are drawn.
code=0
"$PROGRAM" types.csv same.csv -o types.svg --by-type 2> summary || code=$?
[ "$code" = 3 ]
[ "$(grep -c '^Type "t[0-9]*": KEEP WAITING$' summary)" = 2000 ]
grep -q '>And 1,994 more types,' types.svg
