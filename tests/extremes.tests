// README.md's way to get each step's own extreme, and the limit that it's there to avoid.

import dsm { Rule }
import ./helpers { four_nodes }

// Each step has a value for each of four nodes. Returns what's read after each.
fn extremes(rule: Rule, start: F64, steps: [[F64; 4]]) -> List<F64> {
  var cluster = four_nodes(), found = List<F64>()
  cluster.declare(0, 2, :f64, rule)
  _ = cluster.run_round((edit node) => {
    if node.id == 0 { node.write_f64s(0, [start; 2]) }
  })

  for step, values in steps {
    (used, other) = (8 * (step % 2), 8 * ((step + 1) % 2))
    report = cluster.run_round((edit node) => {
      node.write_f64(used, values[node.id])
      if node.id == 0 { node.write_f64(other, start) }
    })

    expect report.conflicts.is_empty()
    found.push(cluster.run_on(step % 4, (edit node) => node.read_f64(used)))
  }

  found
}

test "two numbers that are used in turn give each step's strongest wind, or lowest pressure" {
  gusts = [30.0, 12.0, 9.0, 5.0]
  expect extremes(:max, -F64.infinity(), [gusts, gusts, gusts, [7.0, 12.0, 9.0, 5.0]])
    == [30.0, 30.0, 30.0, 12.0]

  pressures = [990.0, 991.0, 992.0, 993.0]
  last = [995.0, 991.0, 992.0, 993.0]
  expect extremes(:min, F64.infinity(), [pressures, pressures, pressures, last])
    == [990.0, 990.0, 990.0, 991.0]
}

// With few values, a node often writes what an earlier step left, or the starting value itself.
type Choice = Int where 0 <= it < 5

test "they give each step's own extreme, whatever the earlier steps wrote" (drawn: [[Choice; 4]]) {
  choices = [-F64.infinity(), -3.5, 0.0, 30.0, F64.infinity()]
  steps =
    drawn.map(step => [choices[step[0]], choices[step[1]], choices[step[2]], choices[step[3]]])
  expect extremes(:max, -F64.infinity(), steps)
    == steps.map(values => max(max(values[0], values[1]), max(values[2], values[3])))
  expect extremes(:min, F64.infinity(), steps)
    == steps.map(values => min(min(values[0], values[1]), min(values[2], values[3])))
}

test "one number doesn't, since a node that leaves the old value takes no part" {
  var cluster = four_nodes()
  cluster.declare(0, 1, :f64, :max)
  for expected in [30.0, 12.0, 30.0, 12.0] {
    report = cluster.run_round((edit node) => node.write_f64(0, [30.0, 12.0, 9.0, 5.0][node.id]))
    expect report.conflicts.is_empty()
    expect cluster.run_on(0, (edit node) => node.read_f64(0)) == expected
  }
}
