#!/bin/sh
# Checks that a report takes at most 56 bytes for each stale word, and 128 for each block.
set -eu

if [ ! -r /proc/self/status ]; then
  echo "it reads the peak memory from /proc" > "$SKIP_FILE"
  exit 0
fi

stet build test_programs/report_memory.stet -o tmp/report_memory
status=0
tmp/report_memory 8388608 250000 8388608 || status=1

# Lists that grow, and the allocator's sizes, waste the most just past a round number.
words=2097153
for per_block in 1 2 3 5 9 17 33 41 48 49 65 129 1025 $((words / 2)) $words; do
  for per_holder in 0 1 $words; do
    tmp/report_memory $words $((words / per_block)) $per_holder || status=1
  done
done

exit $status
