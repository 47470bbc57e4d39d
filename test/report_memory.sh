#!/bin/sh
# Checks that a report takes at most 56 bytes for each stale word, and 128 for each block.
set -eu

if [ ! -r /proc/self/status ]; then
  echo "it reads the peak memory from /proc" > "$SKIP_FILE"
  exit 0
fi

stet build test/report_memory/main.stet -o tmp/report_memory
tmp/report_memory 8388608 250000
