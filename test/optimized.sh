#!/bin/sh
# A .stet script runs as a development build, which uses no vectors. This runs two of them as they
# would ship, both with AVX-512, if the machine has it, and without.
set -eu

for flag in "" --no-avx512; do
  stet build test/large.stet $flag -o tmp/large
  tmp/large

  stet build test/stale.stet $flag -o tmp/stale-answers
  for cores in 1 4; do STET_CORES=$cores tmp/stale-answers; done
done
