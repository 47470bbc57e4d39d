# What work.sh and work_orders.sh share. It has no #!, so it isn't run by itself.

# costs MEASURE CODE prints the code's cases, each with its `work` or its peak of `memory`.
costs() {
  stet eval test_programs/heaps.stet --cost --for 5m "$2" | awk -v measure="$1" '
    # Such a line is "cost for true: 70261 units of work, and 8496 bytes of heap at most".
    /cost for/ { costs = costs $3 " " (measure == "memory" ? $9 : $4) "\n" }
    /PANIC|TOO LONG|fails/ { is_broken = 1 }
    { printed = printed $0 "\n" }
    END {
      if (is_broken || !costs) { printf "%s", printed > "/dev/stderr"; exit 1 }
      printf "%s", costs
    }'
}

# added MEASURE SETUP CODE prints what the code adds to the cost of the setup.
added() {
  costs "$1" "$2; if each(false, true) { $3 }" | awk '
    $1 == "false:" { before = $2 }
    $1 == "true:" { after = $2 }
    END { if (!before || !after) exit 1; printf "%.0f\n", after - before }'
}

# work SETUP CODE and memory SETUP CODE print the code's work, and how far it raises the peak.
work() { added work "$1" "$2"; }
memory() { added memory "$1" "$2"; }

# dearest CODE prints the most work that any of its cases takes, which Stet lists first.
dearest() {
  costs work "$1" | awk 'NR == 1 { most = $2 } END { if (!most) exit 1; print most }'
}

# sweep HEAP [ROOTS] prints the work of a sweep, with that many roots that point into its parent.
sweep() {
  work "var heap = $1; roots = List.filled(${2:-0}, Options {}.base + 16)" 'heap.sweep(roots)'
}

status=0

# check NAME FIGURE PERCENT OTHER fails the script if the figure is over that share of the other.
check() {
  echo "$1: $2, which is $((100 * $2 / $4))%"
  if [ $((100 * $2)) -gt $(($3 * $4)) ]; then
    echo "  TOO MUCH: the limit is $3%"
    status=1
  fi
}

# check_sweep PERCENT OTHER HEAP [ROOTS] does that for the work of a sweep.
check_sweep() {
  swept=$(sweep "$3" "${4:-0}")
  check "$3${4:+ with $4 roots}" "$swept" "$1" "$2"
}
