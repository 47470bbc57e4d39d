#!/bin/sh
# Checks that a sweep's work stays close to that of reading the heap once, whatever the heap holds.
# Stet counts the work, so the result doesn't depend on the machine or its load.
#
# The count is of a development build, where vectors are worked a lane at a time. That makes reading
# look dear and everything else cheap, so a few percent here can be a large factor in time.
set -eu
. test/counting.sh

# A heap of any size is read once. That counts as 14 plain loops over its words, so twice is 28.
for bytes in '1 << 20' '20 << 20' '256 << 20'; do
  plain=$(work "words = List.filled(($bytes) / 8, u64(1)); var sum: u64 = 0" \
    'for word in words { sum +%= word }')
  check_sweep 1800 "$plain" "no_pointers($bytes)"
done

# Words that point into a few freed blocks cost what they would if the blocks were live. It doesn't
# matter how many words there are, how large the blocks are, or how the words are arranged.
bytes='8 << 20'
for links in 1 4 16; do
  live=$(sweep "live_parent($bytes, $links)")
  check_sweep 101 "$live" "freed_parent($bytes, $links)"
done

for count in 1 3 8; do
  for size in 16 128 '256 << 10'; do
    live=$(sweep "live_parent(($bytes) - $count * ($size), 16)")
    for run in none 1 512; do
      check_sweep 103 "$live" "freed_parents($bytes, $count, $size, $run)"
    done
  done
done

# That goes for a block that's much of a large heap too.
live=$(sweep 'live_parent(64 << 20, 16)')
check_sweep 103 "$live" 'freed_parents(256 << 20, 1, 192 << 20)'

# A thousand blocks take a few more rounds to find.
live=$(sweep "live_parent(($bytes) - 1000 * 128, 16)")
check_sweep 105 "$live" "freed_parents($bytes, 1000, 128)"

# Stale roots cost what live ones do.
live=$(sweep 'live_parent(1 << 20, 0)' '1 << 20')
check_sweep 101 "$live" 'freed_parent(1 << 20, 0)' '1 << 20'

# Where each stale word holds a different block, holding one takes little more than finding it. The
# allowance is the same for each block: 10% with records of 16 bytes, and 6% with records of 32.
for size in 16 32; do
  cleared=$(sweep "cleared_index(200_000, $size)")
  check_sweep $((100 + 240 / (size + 8))) "$cleared" "uncleared_index(200_000, $size).0"
done

# Speed isn't bought with memory. The ballast lifts the sweep above any peak in the setup.
for heap in 'freed_parents(64 << 20, 8, 128)' 'uncleared_index((64 << 20) / 24, 16).0'; do
  used=$(memory "var heap = $heap; var ballast = List.filled(128 << 20, u8(1))" \
    'ballast[0] = u8.wrap(heap.sweep([]).held_bytes)')
  check "the memory of a sweep in $heap" "$used" 2 $((64 << 20))
done

# A report asks for at most 56 bytes for each stale word, and 128 for each block that it names.
# test/report_memory.sh sees what the allocator adds to that.
for words in 8193 524289; do
  for count in 1 $((words / 64)) $words; do
    setup="var heap = stale_table(8 * $words, $count, 16, i => i % $count)"
    used=$(memory "$setup; var ballast = List.filled(16 << 20, u8(1))" \
      'ballast[0] = u8.wrap(heap.report([]).held.size)')
    check "a report of $words words and $count blocks" "$used" 100 $((56 * words + 128 * count))
  done
done

# A sweep's steps together cost what a whole sweep does, and take little memory.
steps() { echo "while not heap.sweep_step([], $1).is_finished {}"; }
for heap in "no_pointers($bytes)" "freed_parent($bytes, 16)" "freed_parents($bytes, 3, 256 << 10)" \
  'uncleared_index(200_000, 16).0'; do
  whole=$(sweep "$heap")
  stepped=$(work "var heap = $heap" "$(steps '64 << 10')")
  check "steps in $heap" "$stepped" 115 "$whole"
done

heap='freed_parents(64 << 20, 8, 128)'
used=$(memory "var heap = $heap; var ballast = List.filled(128 << 20, u8(1))" \
  "$(steps '1 << 20'); ballast[0] = u8.wrap(heap.quarantined_bytes)")
check "the memory of steps in $heap" "$used" 2 $((64 << 20))

# No step does a whole heap's work. The first and the last are the likeliest to, and the last most
# of all if the top then falls a long way. In 32 MiB, each has to cost less than reading 4 KiB.
limit=$(sweep 'no_pointers(4 << 10)')
for heap in 'no_pointers(32 << 20)' 'all_freed(32 << 20, 256)' 'far_block(32 << 20)'; do
  for done in 0 'count - 1'; do
    setup="var heap = $heap; var other = copy heap; var count = 1"
    setup="$setup; while not other.sweep_step([], 0).is_finished { count += 1 }"
    step=$(work "$setup; for _ in 0..$done { heap.sweep_step([], 0) }" 'heap.sweep_step([], 0)')
    check "a step after $done in $heap" "$step" 100 "$limit"
  done
done

# A trim costs about what freeing its block would, however little or much it cuts off.
for size in 256 '1 << 20'; do
  setup="var heap = no_pointers(1 << 20); block = heap.allocate($size, [])"
  freed=$(work "$setup" 'heap.free(block)')
  for kept in 32 "($size) - 32"; do
    trimmed=$(work "$setup" "heap.trim(block, $kept)")
    check "trimming $size to $kept" "$trimmed" 200 "$freed"
  done
done

exit $status
