#!/bin/sh
# Checks that heaps don't wear out with steps, trims, other settings or buffers. The program is too
# slow as a development build, so this builds it, and runs its jobs side by side.
set -eu

stet build test_programs/turnover_jobs.stet -o tmp/turnover_jobs

running=
for job in steps trims settings buffers; do
  tmp/turnover_jobs $job &
  running="$running $!"
done

status=0
for id in $running; do wait "$id" || status=1; done
exit $status
