# Measures a call by stet's counts of the work and the heap, which are the same on any machine.
#
# A script sources this file, and defines `definitions` to print the Stet functions that it calls. A
# measure is a function, such as work_of, that takes one argument and prints a number. The script
# stops at the first call that doesn't return, or that's over its limit.
set -e

# Takes a unit and a call, and prints how many of that unit the call took.
cost_of() {
  { definitions; echo "$2"; } | stet eval dsm.stet --cost |
    sed -n "/=> ok\$/,\$ s/.* \([0-9]*\) $1.*/\1/p" | grep . ||
    { echo "$2 didn't run to its end" >&2; return 1; }
}

work_of() { cost_of "units of work" "$1"; }

# Prints the most bytes that a call held.
heap_of() { cost_of "bytes of heap" "$1"; }

# Takes a limit, a measure and its argument.
expect_at_most() {
  cost=$("$2" "$3")
  [ "$cost" -le "$1" ] || { echo "$2 $3 is $cost, and may be at most $1"; exit 1; }
}

# Takes a percentage, a measure and two arguments for it. The second may cost that much of the first.
expect_percent() {
  usual=$("$2" "$3")
  expect_at_most $(($1 * usual / 100)) "$2" "$4"
}
