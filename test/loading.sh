#!/bin/sh
# Checks that heaps can be filled through buffers that are trimmed at once. It's too slow as a
# development build.
set -eu

stet build test_programs/loading.stet -o tmp/loading
tmp/loading
