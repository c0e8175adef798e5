#!/bin/sh
# A round in which nodes conflict should take at most 3 times the memory of one in which they agree.
# This tries conflicts in many patterns, with the caller and two nodes going through their own.
. test/helpers/cost.sh

definitions() {
  cat <<'END'
// Every node writes the whole memory. They may differ at every gap'th byte, and the rest is filler.
fn run(node_count: Int, page_size: Int, gap: Int, filler: u8, is_declared: Bool, disagree: Bool) {
  size = 32_768
  var cluster = Cluster.new(node_count, size, page_size)
  if is_declared { cluster.declare(0, size / 4, :u32, :single) }
  report = cluster.run_round((edit node) => {
    value = u8(if disagree { 1 + node.id } else { 1 })
    node.write_bytes(0, List.filled_by(size, at => if at % gap == 0 { value } else { filler }))
  })

  var seen = 0
  for _ in report.conflicts.iter() { seen += 1 }
  for id in 0..2 {
    cluster.run_on(id, (edit node) => { for _ in node.conflicts().iter() { seen += 1 } })
  }

  if disagree and seen != 3 * size / gap { panic("a conflict is missing") }
}
END
}

for node_count in 2 32 128; do
  for page_size in 64 4096 32768; do
    for pattern in "1, 0, false" "4, 0, false" "8, 0, false" "64, 0, false" "1024, 255, false" \
      "4, 0, true" "64, 0, true" "1024, 255, true"; do
      shape="$node_count, $page_size, $pattern"
      expect_percent 300 heap_of "run($shape, false)" "run($shape, true)"
    done
  done
done
