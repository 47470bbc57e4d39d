#!/bin/sh
# A .stet script runs as a development build, which uses no vectors. This runs large.stet as it would
# ship, both with AVX-512, if the machine has it, and without.
set -eu

for flag in "" --no-avx512; do
  stet build test/large.stet $flag -o tmp/large
  tmp/large
done
