#!/bin/sh
# Runs the built program, $PROGRAM, with the largest numbers that it accepts.
set -eu

# Finds the longest delay by asking, so that this follows any change to the limit.
longest=1
refused=4294967296
while [ $((refused - longest)) -gt 1 ]; do
  middle=$(((longest + refused) / 2))
  if echo "delay $middle" | "$PROGRAM" run > /dev/null 2>&1; then
    longest=$middle
  else
    refused=$middle
  fi
done

# Plays the steps on standard input over the slowest network, and expects a line in the report.
expect_in_time() {
  { echo "delay $longest"; echo 'duplicates 100'; cat; } > script
  timeout 30 "$PROGRAM" run script > report || { echo "no report with delay $longest"; exit 1; }
  grep -qxF -- "$1" report || { echo "expected the line '$1' in:"; tail -20 report; exit 1; }
}

printf 'crash A\ncrash B\n' | expect_in_time '  A: down, leader, holds 0 of 0 slots'
printf 'crash B\ncrash device\nlog Valve\n' | expect_in_time 'Log: 0 committed, 1 waiting'
{ echo crash B; seq 1000 | sed 's/^/log Valve /'; printf 'settle\nrestart B\n'; } |
  expect_in_time 'Log: 1000 committed, 0 waiting'
{ seq 1000 | sed 's/^/log Valve /'; printf 'settle\nreplace B\n'; } | expect_in_time '  B: done'
printf 'crash B\nlog Valve\nwait 9000\nreplace device\n' | expect_in_time '  device: done'
printf 'wait %s\ndelay 1\nreplace B\nlog Valve\n' "$longest" | expect_in_time '  B: done'

# A random script is printed as it's made, so one that's too long to hold in memory starts at once.
"$PROGRAM" random --failures 1000 | head -n 1000 > start
timeout 5 "$PROGRAM" random --failures 4294967295 | head -n 1000 | cmp - start
count=$(timeout 5 "$PROGRAM" random --replacements 4294967295 | head -n 1000 | grep -c '^replace ')
[ "$count" -gt 0 ]
