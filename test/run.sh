#!/bin/sh
# Runs the built program, $PROGRAM, on a long log, a long outage and a long storm.
set -eu

expect_line() {
  grep -qxF -- "$1" report || { echo "expected the line '$1' in:"; tail -20 report; exit 1; }
}

# Plays a script that ends with every failure mended. Nothing may be left undone, and a second run
# has to give the same report.
expect_recovery() {
  "$PROGRAM" run "$1" > report
  expect_line "Log: $(grep -c '^log ' "$1") committed, 0 waiting"
  expect_line '  storage now: 0 votes, 0 entries, 0 bytes of text'
  if grep -E ': (waiting|copying)$' report; then echo "an order in $1 didn't finish"; exit 1; fi
  "$PROGRAM" run "$1" | cmp - report
}

entries() { seq "$1" | sed 's/^/log Valve /'; }

entries 100000 | "$PROGRAM" run > report
expect_line 'Log: 100000 committed, 0 waiting'
expect_line '  received: 0 messages, carrying 0 entries'

# B misses all of the log, catches up, and takes over.
{ echo crash B; entries 100000; printf 'settle\nrestart B\nsettle\ncrash A\nlog Last\n'; } > script
"$PROGRAM" run script > report
expect_line 'Log: 100001 committed, 0 waiting'
expect_line '  B: up, leader, holds 25,004 of 25,004 slots'
expect_line '  peak storage: 2 votes, 4 entries, 28 bytes of text'

# Both servers are replaced, so that only copies of the log are left.
{ entries 100000; printf 'settle\nreplace A\nreplace B\nsettle\ncrash A\nlog Last\n'; } > script
"$PROGRAM" run --brief script > report
expect_line 'Log: 100001 committed, 0 waiting'
expect_line '  B: up, leader, holds 25,006 of 25,006 slots'
expect_line '  A: done'
expect_line '  B: done'

"$PROGRAM" random --seed 7 --failures 5000 > storm
expect_recovery storm

"$PROGRAM" random --seed 7 --failures 5000 --replacements 1000 > server_orders
expect_recovery server_orders

# The same storm, with an order for the device after every wait.
awk '{ print } /^wait / { print "replace device" }' server_orders > all_orders
expect_recovery all_orders
expect_line '  device: done'

# A delay that would take hours to simulate is a mistake in the script.
status=0
printf 'delay 4294967295\ncrash A\ncrash B\n' | timeout 20 "$PROGRAM" run 2> complaint || status=$?
[ "$status" = 1 ] || { echo "expected exit code 1 for an endless delay, got $status"; exit 1; }
grep -q '^spare: line 1: expected a number of ticks' complaint

# A report that can't be written is an error.
if [ -c /dev/full ]; then
  status=0
  echo 'log Valve' | "$PROGRAM" run > /dev/full 2> complaint || status=$?
  [ "$status" = 3 ] || { echo "expected exit code 3 on a full disk, got $status"; exit 1; }
  grep -q '^spare: output was lost: ' complaint
fi
