#!/bin/sh
# Checks that a sweep's work doesn't depend on the order of stale words. It counts as work.sh does.
set -eu
. test/counting.sh

# Words that point at up to 2,000 freed blocks in turn cost about what live ones do.
live=$(sweep 'live_parent(32 << 20, 16)')
for count in 1000 1100 2000; do
  check_sweep 105 "$live" "stale_table(32 << 20, $count, 16, i => i % $count)"
done

# No regular order costs more, in a live block or among the roots.
live_roots=$(sweep 'live_parent(1 << 20, 0)' '4 << 20')
for seed in 1 2 3 4 5 6 7 8 9 10 11 12; do
  setup="var (heap, words) = regular_words(32 << 20, $seed)"
  in_block=$(work "$setup; add_table(edit heap, words)" 'heap.sweep([])')
  in_roots=$(work "$setup" 'heap.sweep(words)')
  check "order $seed in a block" "$in_block" 105 "$live"
  check "order $seed in the roots" "$in_roots" 105 "$live_roots"
done

# A column of roots that points at a huge block costs about the same, whichever column it is.
column() { work "var (heap, roots) = freed_column(256, $1, 64 << 20)" 'heap.sweep(roots)'; }
first=$(column 0)
for number in 63 127 255; do
  swept=$(column $number)
  check "column $number" "$swept" 200 "$first"
done

# Whatever the block's size and whichever the column, its size is paid for just a few times. So the
# sweep costs no more than it would with a tiny block, plus three sweeps of the block and one row.
tiny=$(work 'var (heap, roots) = freed_column(256, 0, 16)' 'heap.sweep(roots)')
for size in '1 << 20' '8 << 20' '64 << 20'; do
  alone=$(work "var (heap, roots) = freed_column(1, 0, $size)" 'heap.sweep(roots)')
  setup="var (heap, roots) = freed_column(256, each(0..256), $size)"
  unswept=$(dearest "$setup; heap.sweeps")
  swept=$(dearest "$setup; heap.sweep(roots)")
  check "any column with a block of $size" $((swept - unswept)) 105 $((tiny + 3 * alone))
done

exit $status
