# What work.sh and work_orders.sh share. It has no #!, so it isn't run by itself.

# Prints the work of a step, after a setup that isn't counted. With a third argument of 9, it uses
# that field of Stet's line instead, and so prints how far the step raised the peak of memory.
work() {
  stet eval test/programs/heaps.stet --cost --for 5m "$1; if each(false, true) { $2 }" | awk -v at="${3:-4}" '
    /cost for false/ { before = $at }
    /cost for true/ { after = $at }
    /PANIC|TOO LONG|fails/ { is_broken = 1 }
    { printed = printed $0 "\n" }
    END {
      if (is_broken || !before || !after) { printf "%s", printed > "/dev/stderr"; exit 1 }
      printf "%.0f\n", after - before
    }'
}

# Prints the work of sweeping a heap, with any number of roots that point into its parent.
sweep() {
  work "var heap = $1; roots = List.filled(${2:-0}, Options {}.base + 16)" 'heap.sweep(roots)'
}

status=0

# Checks that sweeping a heap, with any roots, takes at most this percentage of some other work.
check() {
  limit=$1 other=$2
  shift 2
  swept=$(sweep "$@")
  echo "$*: $((100 * swept / other))%"
  if [ $((100 * swept)) -gt $((limit * other)) ]; then
    echo "  TOO MUCH WORK: the limit is $limit%"
    status=1
  fi
}
