#!/bin/sh
# A call's work should follow what its own node does, and not how many other nodes there are. So
# when each node does the same, 8 times the nodes should take about 8 times the work, and not 64.
# This tries each way to run, with each call, as the nodes write apart, in pairs and all together.
#
# The pages are large, because every node's tables have an entry for every page, as README.md says.
. test/helpers/cost.sh

definitions() {
  cat <<'END'
type Sharing = apart | in_pairs | together
type Way = in_a_round | in_turn

fn work(edit node: Node, sharing: Sharing, round: Int) {
  at = 32 * match sharing { :apart => node.id; :in_pairs => node.id / 2; :together => 0 }

  // Where all the nodes conflict, each one's answer has to list them all, so only one asks.
  if sharing != :together or node.id == 0 { _ = node.conflicts().iter().list() }

  var bytes = node.read_bytes(at, 32), row = [0.0; 4]
  node.read_into(at, edit bytes)
  node.read_f64s(at, edit row)
  node.write_f64s(at, row)
  node.write_u32(at, node.read_u32(at))
  node.write_u64(at, node.read_u64(at))
  node.write_f32(at, node.read_f32(at))
  node.write_f64(at, node.read_f64(at))
  _ = node.release(at, 32)
  node.write_bytes(at, List.filled(32, u8(1 + 2 * round + node.id % 2)))
}

fn run(way: Way, sharing: Sharing, node_count: Int) {
  var cluster = Cluster.new(node_count, 32 * node_count)
  for round in 0..2 {
    if way == :in_a_round {
      _ = cluster.run_round((edit node) => work(edit node, sharing, round))
      continue
    }

    for id in 0..node_count {
      cluster.run_on(id, (edit node) => work(edit node, sharing, round))
      _ = cluster.home_of(32 * id)
      _ = cluster.arrive(id)
    }
  }
}
END
}

for way in in_a_round in_turn; do
  for sharing in apart in_pairs together; do
    expect_percent 1200 work_of "run(:$way, :$sharing, 256)" "run(:$way, :$sharing, 2048)"
  done
done
