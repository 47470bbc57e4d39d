#!/bin/sh
# Times sweeps of 256 MiB, and fails if one takes more plain reads than NOTES.md allows. Then it
# checks the limits on columns of roots and on steps. It needs four idle cores and 5 GiB. Run it from
# the project's top.
set -eu

stet build bench/main.stet -o tmp/bench
stet build bench/stale.stet -o tmp/stale
STET_CORES=4 tmp/bench 256 > tmp/times
STET_CORES=4 tmp/stale >> tmp/times

# A line that times a sweep ends with its ratio to a plain read.
awk '
  /x$/ {
    limit = /^index of 128-byte/ ? 27 / 22 : /^index of 16-byte/ ? 83 / 22 : 1.5
    is_slow = $NF + 0 > limit
    print $0 (is_slow ? sprintf(", TOO SLOW: the limit is %.2fx", limit) : "")
    timed += 1
    slow += is_slow
  }
  END { exit (timed == 0 || slow > 0) }
' tmp/times

stet build bench/columns.stet -o tmp/columns
STET_CORES=4 tmp/columns

stet build bench/step_heaps.stet -o tmp/step_heaps
stet build bench/steps.stet -o tmp/steps
STET_CORES=1 tmp/step_heaps
for gibibytes in 1 4; do STET_CORES=1 tmp/steps $gibibytes; done
