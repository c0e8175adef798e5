// Times the cluster on 256 MiB of shared memory, in a usual case and some hard ones.

import dsm { Cluster, Report }
import ../demo/monsoon { Grid }

const size = 256 << 20
const node_count = 4
const round_count = 10

fn main() {
  grid = Grid { width: 4096, height: 4096 }
  time_plain_grid(grid)
  time("grid model", (edit cluster, round) => {
    if round == 0 { fill(edit cluster) }
    grid.step(edit cluster, round)
  })

  time("grid model, declared", (edit cluster, round) => {
    if round == 0 {
      cluster.declare(0, size / 8, :f64, :single)
      fill(edit cluster)
    }

    grid.step(edit cluster, round)
  })

  time("every node adds to a million sums", (edit cluster, round) => {
    if round == 0 { cluster.declare(0, 1_000_000, :f64, :sum) }
    cluster.run_round((edit node) => {
      for address in 0..8_000_000 by 8 { node.write_f64(address, node.read_f64(address) + 1.1) }
    })
  })

  time("one float at a time, in bands", (edit cluster, _) => cluster.run_round((edit node) => {
    band = size / node_count
    for address in node.id * band..(node.id + 1) * band by 8 {
      node.write_f64(address, node.read_f64(address) + 1.1)
    }
  }))

  // Every node writes every page, so everything goes through diffs.
  time("one float at a time, interleaved", (edit cluster, _) => cluster.run_round((edit node) => {
    for address in 8 * node.id..size by 8 * node_count {
      node.write_f64(address, node.read_f64(address) + 1.1)
    }
  }))

  time(
    "every node writes the same bytes",
    (edit cluster, round) => cluster.run_round((edit node) => {
      bytes = List.filled(1 << 16, u8(round + 1))
      for address in 0..size by bytes.size { node.write_bytes(address, bytes) }
    }),
  )

  time("a million conflicts", (edit cluster, round) => cluster.run_round((edit node) => {
    node.write_bytes(0, List.filled(1_000_000, u8(round * node_count + node.id + 1)))
  }))

  time(
    "a conflict in every 64 bytes of 32 MiB",
    (edit cluster, round) => cluster.run_round((edit node) => {
      value = u8(round * node_count + node.id + 1)
      for address in 0..32 << 20 by 64 { node.write_bytes(address, [value]) }
    }),
  )

  time("one byte from each node", (edit cluster, round) => cluster.run_round((edit node) => {
    node.write_bytes(node.id, [u8(round + 1)])
  }))
}

// The first two rounds move the homes, and aren't timed.
fn time<E>(name: Str, run_round: fn(edit Cluster, Int) -> Report fails E) {
  var cluster = Cluster.new(node_count, size)
  for round in 0..2 { _ = run_round(edit cluster, round) }

  var sent = 0
  start = Clock.monotonic()
  for round in 2..2 + round_count {
    traffic = run_round(edit cluster, round).traffic
    sent += traffic.fetched_bytes + traffic.diff_bytes
  }

  each_round = (Clock.monotonic() - start) / round_count
  Console.print("{name}: {each_round} and {(sent / round_count).with_commas()} bytes a round")
}

// With uneven moisture everywhere, each step of the model changes every page of a grid.
fn fill(edit cluster: Cluster) {
  floats = List.filled_by(size / 8 / node_count, i => F64(i % 1000) / 1000.0)
  _ = cluster.run_round((edit node) => node.write_f64s(node.id * 8 * floats.size, floats))
}

fn time_plain_grid(grid: Grid) {
  var rows = List.filled(grid.height + 1, List.filled(grid.width, 0.5)), next = copy rows
  start = Clock.monotonic()
  for _ in 0..round_count {
    for y in 0..grid.height { monsoon.blow(rows[y], rows[y + 1], edit next[y]) }
    swap(edit rows, edit next)
  }

  each_round = (Clock.monotonic() - start) / round_count
  Console.print("grid model in ordinary memory, on one core: {each_round} a round, to {rows[0][0]}")
}
