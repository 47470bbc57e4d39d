#!/bin/sh
# Checks that heaps don't wear out when requests take steps, which can fall behind them. It's too
# slow as a development build.
set -eu

stet build test/turnover.stet -o tmp/turnover
for step_bytes in 4096 65536; do tmp/turnover $step_bytes; done
