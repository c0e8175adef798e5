#!/bin/sh
# Declaring a whole grid should take no memory for each number, and shouldn't slow a model whose
# nodes write bands of it. Nor should many small declarations slow a round that touches a few, or
# each other, in any order.
. test/helpers/cost.sh

definitions() {
  cat <<'END'
// The bands' edges are inside pages, so neighbors share those.
fn bands(page_size: Int, is_declared: Bool) {
  count = 10_001
  var cluster = Cluster.new(4, 4 * 8 * count, page_size)
  if is_declared { cluster.declare(0, 4 * count, :f64, :single) }
  for round in 1..=3 {
    row = List.filled(count, F64(round) / 7.0)
    _ = cluster.run_round((edit node) => node.write_f64s(8 * count * node.id, row))
  }
}

fn totals(count: Int, round_count: Int) {
  var cluster = Cluster.new(4, 16 * 10_000)
  for i in 0..count { cluster.declare(16 * i, 1, :u64, :sum) }
  at = 16 * (count / 2)
  for _ in 0..round_count {
    _ = cluster.run_round((edit node) => node.write_u64(at, node.read_u64(at) + 1))
  }
}

// The count is a power of two, so an odd stride reaches every number.
fn in_order(count: Int, stride: Int) {
  var cluster = Cluster.new(1, 8 * count)
  for i in 0..count { cluster.declare(8 * (i * stride).floor_mod(count), 1, :f64, :sum) }
}
END
}

for page_size in 4096 1048576; do
  for measure in work_of heap_of; do
    expect_percent 125 $measure "bands($page_size, false)" "bands($page_size, true)"
  done
done

# Takes a number of declarations, and prints the work of 20 rounds, without that of declaring.
work_of_rounds() {
  declaring=$(work_of "totals($1, 0)") && all=$(work_of "totals($1, 20)") &&
    echo $((all - declaring))
}

expect_percent 125 work_of_rounds 1 10000

# Up, down, a few fields in turn in each direction, and scattered. Eight times the declarations
# should take about eight times the work, and each may take 72 bytes.
for stride in 1 -1 3 -5 1023 40503; do
  expect_percent 1250 work_of "in_order(8192, $stride)" "in_order(65536, $stride)"
  expect_at_most $((72 * 65536)) heap_of "in_order(65536, $stride)"
done
