// A toy grid model, in which a southwest wind carries moisture from the sea over the land. The
// shared memory has two grids. Each step reads one and writes the other, a band of rows on each
// node, so neighbors share the rows, and usually the pages, where their bands meet.

import dsm { Cluster, Node, Report }

pub data Grid { width: Int, height: Int }

pub fn Grid.memory_size(self) -> Int { 2 * 8 * @width * @height }

// Where row `y` is, after this many steps.
pub fn Grid.row_address(self, steps: Int, y: Int) -> Int { 8 * @width * (steps % 2 * @height + y) }

pub fn Grid.step(self, edit cluster: Cluster, steps: Int) -> Report {
  node_count = cluster.node_count()
  cluster.run_round((edit node) => {
    @step_rows(
      edit node,
      steps,
      node.id * @height / node_count,
      (node.id + 1) * @height / node_count,
    )
  })
}

fn Grid.step_rows(self, edit node: Node, steps: Int, first: Int, end: Int) {
  var row = List.filled(@width, 0.0), south = List.filled(@width, 0.0)
  var next = List.filled(@width, 0.0)
  for y in first..end {
    node.read_f64s(@row_address(steps, y), edit row)
    if y + 1 < @height {
      node.read_f64s(@row_address(steps, y + 1), edit south)
    } else {
      @fill_with_sea(edit south)
    }

    blow(row, south, edit next)
    node.write_f64s(@row_address(steps + 1, y), next)
  }
}

// The air beyond the southern edge is wet over a bay, and dry elsewhere.
pub fn Grid.fill_with_sea(self, edit row: [F64]) {
  row.fill(0.0)
  row[@width / 8..@width / 2].fill(1.0)
}

// Mixes each cell with those to its west and south. The 2% that's missing falls as rain.
pub fn blow(row: [F64], south: [F64], edit next: [F64]) {
  require south.size == row.size, next.size == row.size, row.size > 0

  next[0] = 0.3 * row[0] + 0.28 * south[0]
  for x in 1..row.size { next[x] = 0.3 * row[x] + 0.4 * row[x - 1] + 0.28 * south[x] }
}
