#!/bin/sh
# Checks that heaps don't wear out when their records are trimmed. It's too slow as a development
# build.
set -eu

stet build test/turnover.stet -o tmp/turnover-trims
tmp/turnover-trims trims
