import dsm { Cluster, Conflicts, Kind, Move, Report, Rule, Traffic }

fn new_cluster() -> Cluster { Cluster.new(4, 256, page_size: 64) }

// Returns a cluster with a number at address 0, which has these bits.
fn holding(kind: Kind, rule: Rule, bits: u64) -> Cluster {
  var cluster = new_cluster()
  cluster.declare(0, 1, kind, rule)
  _ = write(edit cluster, kind, [(0, bits)])
  cluster
}

// Each of these nodes writes its bits at address 0, and then all meet.
fn write(edit cluster: Cluster, kind: Kind, writes: [(Int, u64)]) -> Report {
  cluster.run_round((edit node) => {
    for (id, bits) in writes {
      if id == node.id { node.write_bytes(0, bits.le_bytes()[..kind.width]) }
    }
  })
}

fn floats(writes: [(Int, F64)]) -> List<(Int, u64)> {
  writes.map(((id, value)) => (id, value.bits()))
}

fn expect_everywhere(edit cluster: Cluster, bits: u64) {
  for id in 0..4 {
    expect cluster.run_on(id, (edit node) => node.read_u64(0)) == bits
  }
}

// Checks what these writes leave in a number that held `was`, and that there's no conflict.
fn expect_settled(kind: Kind, rule: Rule, was: u64, writes: [(Int, u64)], expected: u64) {
  var cluster = holding(kind, rule, was)
  expect write(edit cluster, kind, writes).conflicts.is_empty()
  expect_everywhere(edit cluster, expected)
}

fn messages(conflicts: Conflicts) -> List<Text> { conflicts.iter().map(conflict => "{conflict}") }

fn own_messages(edit cluster: Cluster, id: Int) -> List<Text> {
  cluster.run_on(id, (edit node) => messages(node.conflicts()))
}

test "a single number keeps the first changer's whole value, and is one conflict" {
  var cluster = holding(:f64, :single, (1.0).bits())
  report = write(edit cluster, :f64, floats([(1, 1.5), (2, 1.03125)]))
  expect_everywhere(edit cluster, (1.5).bits())

  all: List<Text> = ["conflict at address 0: node 1 wrote 1.5, node 2 wrote 1.03125"]
  expect messages(report.conflicts) == all
  expect own_messages(edit cluster, each(1, 2)) == all
  expect own_messages(edit cluster, each(0, 3)).is_empty()

  expect_settled(:f64, :single, (1.0).bits(), floats([(1, 1.5), (2, 1.5)]), (1.5).bits())
}

test "an undeclared number still blends" {
  var cluster = new_cluster()
  _ = write(edit cluster, :f64, floats([(0, 1.0)]))
  expect write(edit cluster, :f64, floats([(1, 1.5), (2, 1.03125)])).conflicts.is_empty()
  expect_everywhere(edit cluster, (1.53125).bits())
}

test "every node adds to a total, and one resets it" {
  var cluster = holding(:f64, :sum, 0)
  for was in [0.0, 20.0] {
    report = cluster.run_round((edit node) => {
      node.write_f64(0, node.read_f64(0) + 5.0)
      expect node.read_f64(0) == was + 5.0
    })

    expect report.conflicts.is_empty()
    expect_everywhere(edit cluster, (was + 20.0).bits())
  }

  expect write(edit cluster, :f64, floats([(2, 0.0)])).conflicts.is_empty()
  expect_everywhere(edit cluster, 0)
}

test "a sum that cancels out still moves its page and sends its diff" {
  var cluster = holding(:u64, :sum, 10)
  expect write(edit cluster, :u64, [(1, 15), (2, 5)]) == Report {
    moves: [Move { page: 0, from: 0, to: 1 }],
    traffic: Traffic { fetched_pages: 2, fetched_bytes: 128, diffs: 1, diff_bytes: 13 },
  }

  expect_everywhere(edit cluster, 10)
}
