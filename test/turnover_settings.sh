#!/bin/sh
# Checks that heaps don't wear out, whatever their batch options, roots and capacity. It's too slow
# as a development build.
set -eu

stet build test/turnover.stet -o tmp/turnover-settings
tmp/turnover-settings settings
