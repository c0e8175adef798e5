#!/bin/sh
# Declaring a whole grid should take no memory for each number, and shouldn't slow a model whose
# nodes write bands of it. Nor should many small declarations slow a round that touches a few, or
# each other, in any order. This goes by stet's counts of the work and the heap, which are the same
# on any machine.

# Takes a call and a unit, and prints how many of that unit the call took.
cost_of() {
  stet eval dsm.stet --cost <<END | sed -n "/=> ok\$/,\$ s/.* \([0-9]*\) $2.*/\1/p"
// The bands' edges are inside pages, so neighbors share those.
fn bands(page_size: Int, is_declared: Bool) {
  count = 10_001
  var cluster = Cluster.new(4, 4 * 8 * count, page_size)
  if is_declared { cluster.declare(0, 4 * count, :f64, :single) }
  for round in 1..=3 {
    row = List.filled(count, F64(round) / 7.0)
    _ = cluster.run_round((edit node) => node.write_f64s(8 * count * node.id, row))
  }
}

fn totals(count: Int, round_count: Int) {
  var cluster = Cluster.new(4, 16 * 10_000)
  for i in 0..count { cluster.declare(16 * i, 1, :u64, :sum) }
  at = 16 * (count / 2)
  for _ in 0..round_count {
    _ = cluster.run_round((edit node) => node.write_u64(at, node.read_u64(at) + 1))
  }
}

// The count is a power of two, so an odd stride reaches every number.
fn in_order(count: Int, stride: Int) {
  var cluster = Cluster.new(1, 8 * count)
  for i in 0..count { cluster.declare(8 * (i * stride).floor_mod(count), 1, :f64, :sum) }
}

$1
END
}

status=0

# Takes what was measured, its usual cost, and a cost that may be up to a quarter more.
expect_close() {
  if [ -z "$2" ] || [ -z "$3" ]; then
    echo "$1: the rounds didn't run to their end"
    status=1
  elif [ $((4 * $3)) -gt $((5 * $2)) ]; then
    echo "$1: went from $2 to $3"
    status=1
  fi
}

for page_size in 4096 1048576; do
  for unit in "units of work" "bytes of heap"; do
    expect_close "$unit, on pages of $page_size" \
      "$(cost_of "bands($page_size, false)" "$unit")" "$(cost_of "bands($page_size, true)" "$unit")"
  done
done

# Takes a number of declarations, and prints the work of 20 rounds, without that of declaring.
rounds_with() {
  declaring=$(cost_of "totals($1, 0)" "units of work")
  all=$(cost_of "totals($1, 20)" "units of work")
  [ -n "$declaring" ] && [ -n "$all" ] && echo $((all - declaring))
}

expect_close "a round with 10,000 declarations" "$(rounds_with 1)" "$(rounds_with 10000)"

# Up, down, a few fields in turn in each direction, and scattered. Eight times the declarations
# should take about eight times the work, and each may take 72 bytes.
for stride in 1 -1 3 -5 1023 40503; do
  few=$(cost_of "in_order(8192, $stride)" "units of work")
  expect_close "declaring with a stride of $stride" \
    "${few:+$((10 * few))}" "$(cost_of "in_order(65536, $stride)" "units of work")"

  heap=$(cost_of "in_order(65536, $stride)" "bytes of heap")
  if ! [ "$heap" -le $((72 * 65536)) ]; then
    echo "declaring with a stride of $stride: took $heap bytes"
    status=1
  fi
done

exit $status
