// Returns the rows after these steps, worked out in ordinary memory.
fn in_one_memory(grid: Grid, step_count: Int) -> List<List<F64>> {
  var rows = List.filled(grid.height + 1, List.filled(grid.width, 0.0))
  grid.fill_with_sea(edit rows[grid.height])
  for _ in 0..step_count {
    before = copy rows
    for y in 0..grid.height { blow(before[y], before[y + 1], edit rows[y]) }
  }

  copy rows[..grid.height]
}

test "any number of nodes gives exactly the forecast that one memory does" {
  grid = Grid { width: 21, height: 9 }
  var cluster = Cluster.new(each(1, 2, 4, 11), grid.memory_size(), page_size: each(64, 1024))
  for steps in 0..15 { expect grid.step(edit cluster, steps).conflicts.is_empty() }

  var row = List.filled(grid.width, 0.0)
  for y, expected in in_one_memory(grid, 15) {
    cluster.run_on(0, (edit node) => node.read_f64s(grid.row_address(15, y), edit row))
    expect row == expected
  }
}
