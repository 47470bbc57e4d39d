#!/bin/sh
# Checks that a sweep's work stays close to that of reading the heap once, whatever the heap holds.
# Stet counts the work, so the result doesn't depend on the machine or its load.
#
# The count is of a development build, where vectors are worked a lane at a time. That makes reading
# look dear and everything else cheap, so a few percent here can be a large factor in time.
set -eu

# Prints the work of a step, after a setup that isn't counted. With a third argument of 9, it uses
# that field of Stet's line instead, and so prints how far the step raised the peak of memory.
work() {
  stet eval bench/heaps.stet --cost --for 5m "$1; if each(false, true) { $2 }" | awk -v at="${3:-4}" '
    /cost for false/ { before = $at }
    /cost for true/ { after = $at }
    /PANIC|TOO LONG|fails/ { is_broken = 1 }
    { printed = printed $0 "\n" }
    END {
      if (is_broken || !before || !after) { printf "%s", printed > "/dev/stderr"; exit 1 }
      printf "%.0f\n", after - before
    }'
}

# Prints the work of sweeping a heap, with any number of roots that point into its parent.
sweep() {
  work "var heap = $1; roots = List.filled(${2:-0}, Options {}.base + 16)" 'heap.sweep(roots)'
}

status=0

# Checks that sweeping a heap, with any roots, takes at most this percentage of some other work.
check() {
  limit=$1 other=$2
  shift 2
  swept=$(sweep "$@")
  echo "$*: $((100 * swept / other))%"
  if [ $((100 * swept)) -gt $((limit * other)) ]; then
    echo "  TOO MUCH WORK: the limit is $limit%"
    status=1
  fi
}

# A heap of any size is read once. That counts as 14 plain loops over its words, so twice is 28.
for bytes in '1 << 20' '20 << 20' '256 << 20'; do
  plain=$(work "words = List.filled(($bytes) / 8, u64(1)); var sum: u64 = 0" \
    'for word in words { sum +%= word }')
  check 1800 "$plain" "no_pointers($bytes)"
done

# Words that point into a few freed blocks cost what they would if the blocks were live. It doesn't
# matter how many words there are, how large the blocks are, or how the words are arranged.
bytes='8 << 20'
for links in 1 4 16; do
  live=$(sweep "live_parent($bytes, $links)")
  check 101 "$live" "freed_parent($bytes, $links)"
done

for count in 1 3 8; do
  for size in 16 128 '256 << 10'; do
    live=$(sweep "live_parent(($bytes) - $count * ($size), 16)")
    for run in none 1 512; do check 103 "$live" "freed_parents($bytes, $count, $size, $run)"; done
  done
done

# That goes for a block that's much of a large heap too.
live=$(sweep 'live_parent(64 << 20, 16)')
check 103 "$live" 'freed_parents(256 << 20, 1, 192 << 20)'

# A thousand blocks take a few more rounds to find.
live=$(sweep "live_parent(($bytes) - 1000 * 128, 16)")
check 105 "$live" "freed_parents($bytes, 1000, 128)"

# So do up to 2,000 that a table points at in turn.
live=$(sweep 'live_parent(32 << 20, 16)')
for count in 1000 1100 2000; do
  check 105 "$live" "stale_table(32 << 20, $count, 16, i => i % $count)"
done

# No regular order costs more, in a live block or among the roots.
live_roots=$(sweep 'live_parent(1 << 20, 0)' '4 << 20')
for seed in 1 2 3 4 5 6 7 8 9 10 11 12; do
  setup="var (heap, words) = regular_words(32 << 20, $seed)"
  in_block=$(work "$setup; add_table(edit heap, words)" 'heap.sweep([])')
  in_roots=$(work "$setup" 'heap.sweep(words)')
  echo "order $seed: $((100 * in_block / live))%, and $((100 * in_roots / live_roots))% as roots"
  if [ $((100 * in_block)) -gt $((105 * live)) ] ||
    [ $((100 * in_roots)) -gt $((105 * live_roots)) ]; then
    echo "  TOO MUCH WORK: the limit is 105%"
    status=1
  fi
done

# Stale roots cost what live ones do.
live=$(sweep 'live_parent(1 << 20, 0)' '1 << 20')
check 101 "$live" 'freed_parent(1 << 20, 0)' '1 << 20'

# A column of roots that points at a huge block costs about the same, whichever column it is.
column() { work "var (heap, roots) = freed_column(256, $1, 64 << 20)" 'heap.sweep(roots)'; }
first=$(column 0)
for number in 63 127 255; do
  swept=$(column $number)
  echo "column $number: $((100 * swept / first))%"
  if [ "$swept" -gt $((2 * first)) ]; then
    echo "  TOO MUCH WORK: the limit is 200%"
    status=1
  fi
done

# Prints the most work that any case of this takes, which Stet lists first.
dearest() {
  stet eval bench/heaps.stet --cost --for 5m "$1" | awk '
    /cost for/ && !most { most = $4 }
    /PANIC|TOO LONG|fails/ { is_broken = 1 }
    END { if (is_broken || !most) exit 1; print most }'
}

# Whatever the block's size and whichever the column, its size is paid for just a few times. So the
# sweep costs no more than it would with a tiny block, plus three sweeps of the block and one row.
tiny=$(work 'var (heap, roots) = freed_column(256, 0, 16)' 'heap.sweep(roots)')
for size in '1 << 20' '8 << 20' '64 << 20'; do
  alone=$(work "var (heap, roots) = freed_column(1, 0, $size)" 'heap.sweep(roots)')
  setup="var (heap, roots) = freed_column(256, each(0..256), $size)"
  unswept=$(dearest "$setup; heap.sweeps")
  swept=$(dearest "$setup; heap.sweep(roots)")
  percent=$((100 * (swept - unswept) / (tiny + 3 * alone)))
  echo "any column with a block of $size: $percent%"
  if [ "$percent" -gt 105 ]; then
    echo "  TOO MUCH WORK: the limit is 105%"
    status=1
  fi
done

# Where each stale word holds a different block, holding one takes little more than finding it. The
# allowance is the same for each block: 10% with records of 16 bytes, and 6% with records of 32.
for size in 16 32; do
  cleared=$(sweep "cleared_index(200_000, $size)")
  check $((100 + 240 / (size + 8))) "$cleared" "uncleared_index(200_000, $size).0"
done

# Speed isn't bought with memory. The ballast lifts the sweep above any peak in the setup.
for heap in 'freed_parents(64 << 20, 8, 128)' 'uncleared_index((64 << 20) / 24, 16).0'; do
  used=$(work "var heap = $heap; var ballast = List.filled(128 << 20, u8(1))" \
    'ballast[0] = u8.wrap(heap.sweep([]).held_bytes)' 9)
  echo "$heap: $used bytes"
  if [ $((100 * used)) -gt $((2 * (64 << 20))) ]; then
    echo "  TOO MUCH MEMORY: the limit is 2% of the heap"
    status=1
  fi
done

# A report asks for at most 56 bytes for each stale word, and 128 for each block that it names.
# test/report_memory.sh sees what the allocator adds to that.
for words in 8193 524289; do
  for count in 1 $((words / 64)) $words; do
    setup="var heap = stale_table(8 * $words, $count, 16, i => i % $count)"
    used=$(work "$setup; var ballast = List.filled(16 << 20, u8(1))" \
      'ballast[0] = u8.wrap(heap.report([]).held.size)' 9)
    limit=$((56 * words + 128 * count))
    echo "a report of $words words and $count blocks: $((100 * used / limit))%"
    if [ "$used" -gt "$limit" ]; then
      echo "  TOO MUCH MEMORY: the limit is 100%"
      status=1
    fi
  done
done

# A sweep's steps together cost what a whole sweep does, and take little memory.
steps() { echo "while not heap.sweep_step([], $1).is_finished {}"; }
for heap in "no_pointers($bytes)" "freed_parent($bytes, 16)" "freed_parents($bytes, 3, 256 << 10)" \
  'uncleared_index(200_000, 16).0'; do
  whole=$(sweep "$heap")
  stepped=$(work "var heap = $heap" "$(steps '64 << 10')")
  echo "steps in $heap: $((100 * stepped / whole))%"
  if [ $((100 * stepped)) -gt $((115 * whole)) ]; then
    echo "  TOO MUCH WORK: the limit is 115%"
    status=1
  fi
done

heap='freed_parents(64 << 20, 8, 128)'
used=$(work "var heap = $heap; var ballast = List.filled(128 << 20, u8(1))" \
  "$(steps '1 << 20'); ballast[0] = u8.wrap(heap.quarantined_bytes)" 9)
echo "steps in $heap: $used bytes"
if [ $((100 * used)) -gt $((2 * (64 << 20))) ]; then
  echo "  TOO MUCH MEMORY: the limit is 2% of the heap"
  status=1
fi

# No step does a whole heap's work. The first and the last are the likeliest to, and the last most
# of all if the top then falls a long way. In 32 MiB, each has to cost less than reading 4 KiB.
limit=$(sweep 'no_pointers(4 << 10)')
for heap in 'no_pointers(32 << 20)' 'all_freed(32 << 20, 256)' 'far_block(32 << 20)'; do
  for done in 0 'count - 1'; do
    setup="var heap = $heap; var other = copy heap; var count = 1"
    setup="$setup; while not other.sweep_step([], 0).is_finished { count += 1 }"
    step=$(work "$setup; for _ in 0..$done { heap.sweep_step([], 0) }" 'heap.sweep_step([], 0)')
    echo "a step after $done in $heap: $((100 * step / limit))%"
    if [ "$step" -gt "$limit" ]; then
      echo "  TOO MUCH WORK: the limit is 100%"
      status=1
    fi
  done
done

# A trim costs about what freeing its block would, however little or much it cuts off.
for size in 256 '1 << 20'; do
  setup="var heap = no_pointers(1 << 20); block = heap.allocate($size, [])"
  freed=$(work "$setup" 'heap.free(block)')
  for kept in 32 "($size) - 32"; do
    trimmed=$(work "$setup" "heap.trim(block, $kept)")
    echo "trimming $size to $kept: $((100 * trimmed / freed))%"
    if [ "$trimmed" -gt $((2 * freed)) ]; then
      echo "  TOO MUCH WORK: the limit is 200%"
      status=1
    fi
  done
done

exit $status
