#!/bin/sh
# Runs the built program, $PROGRAM, on the README's example logs. It starts in an empty folder.
set -eu

# Runs a command, saves what it prints in the files out and err, and checks its exit code.
expect_exit() {
  expected_code=$1
  shift
  code=0
  "$@" > out 2> err || code=$?
  if [ "$code" != "$expected_code" ]; then
    echo "$*: expected exit code $expected_code, but got $code: $(cat err)"
    exit 1
  fi
}

expect_text() {
  grep -qF -- "$2" "$1" || { echo "expected '$2' in $1, but got: $(cat "$1")"; exit 1; }
}

python3 "$(dirname "$0")/../examples/make_logs.py" .

expect_exit 0 "$PROGRAM" current.csv healthy.csv -o healthy.svg
python3 -c 'import xml.dom.minidom; xml.dom.minidom.parse("healthy.svg")'
expect_text healthy.svg '>PASS<'

# The resamples run on several cores, and still have to repeat exactly.
expect_exit 0 "$PROGRAM" current.csv healthy.csv
cmp out healthy.svg

# Another seed moves the band.
expect_exit 0 "$PROGRAM" current.csv healthy.csv --seed 2
[ "$(grep "class='band'" out)" != "$(grep "class='band'" healthy.svg)" ]

expect_exit 1 "$PROGRAM" current.csv slow.csv
expect_text err 'above the allowance at p99.'

# That's the summary that the README shows.
sed -n '/^    FAIL$/,/^    trial:/p' "$(dirname "$0")/../README.md" | sed 's/^    //' | cmp - err

expect_exit 1 "$PROGRAM" current.csv timeouts.csv
expect_text err "13,500 requests, $(grep -c timeout timeouts.csv) timeouts"

expect_exit 3 "$PROGRAM" current.csv early.csv
expect_text err 'Too few requests lie beyond p99:'

expect_exit 1 "$PROGRAM" current.csv slow.csv --by-type --allow-for sign=50ms -o types.svg
python3 -c 'import xml.dom.minidom; xml.dom.minidom.parse("types.svg")'
expect_text err 'Too slow when judged alone: "sign".'

# A type's summary is that of a run on just its rows, with its allowance.
sed -n '/^Type "sign"/,/^trial:/p' err | sed '1s/^Type "sign": //' > judged
for log in current slow; do grep -e '^time,' -e ',sign,' $log.csv > sign_$log.csv; done
expect_exit 1 "$PROGRAM" sign_current.csv sign_slow.csv --allow 50ms
cmp err judged

# A ramp waits, and its latest stage gets the figures of logs that were cut by hand.
expect_exit 3 "$PROGRAM" current.csv ramp.csv
expect_text err 'changed: before 2027-01-08T07:30:00Z,'
expect_exit 0 "$PROGRAM" current.csv ramp.csv --since 2027-01-08T07:30:00Z
expect_text out '>Judged since 2027-01-08T07:30:00Z.<'
mv out stage.svg
sed '/^current:/,$d' err > stage
for log in current ramp; do grep -v 'T09:[012]' $log.csv > cut_$log.csv; done
expect_exit 0 "$PROGRAM" cut_current.csv cut_ramp.csv
sed '/^current:/,$d' err | cmp - stage

# The time can have spaces wherever a log's can.
expect_exit 0 "$PROGRAM" current.csv ramp.csv --since ' 2027-01-08 09:30:00+02:00 '
cmp out stage.svg
