import random
import ./conflicts { Conflicts }
import ./declarations { Declarations }

const page_size = 2 * block_size
const start = 1024

// Each list has one node's writes to a page of zeros. Returns the merged page and its conflicts.
fn merged(home: Int, writes: [List<(Int, u8)>]) -> (List<u8>, List<Conflict>) {
  twin = List.filled(page_size, u8(0))
  pages = writes.map(own => {
    var page = copy twin
    for (at, value) in own { page[at] = value }
    page
  })

  writers =
    List.filled_by(pages.size, node => Writer { node, diff: Diff.between(twin, pages[node]) })
  var page = copy pages[home]
  base = Base { start, twin, declared: Declarations.empty().between(start, start + page_size) }
  conflicts = Conflicts.of(merge(edit page, base, home, writers))
  (page, conflicts.iter().list())
}

test "neighboring bytes from different nodes all arrive" {
  (page, conflicts) = merged(each(0..3), [[(0, 1)], [(1, 2)], [(2, 3)]])
  expect page[..4] == [1, 2, 3, 0] and conflicts.is_empty()
}

test "nodes that agree on a byte don't conflict" {
  (page, conflicts) = merged(each(0..2), [[(70, 5)], [(70, 5)]])
  expect page[70] == 5 and conflicts.is_empty()
}

test "a conflict names every node that changed the byte, and the first one wins" {
  (page, conflicts) = merged(each(0..4), [[(1, 1)], [(127, 5)], [(127, 6)], [(127, 5)]])
  expect page[1] == 1 and page[127] == 5
  expect conflicts.map(conflict => "{conflict}")
    == ["conflict at address 1151: node 1 wrote 5, node 2 wrote 6, node 3 wrote 5"]
}

test "it agrees with looking at one byte at a time" (seed: u32) {
  var rng = random.new(seed)
  node_count = rng.between(1, 5)

  // With few values, nodes often agree on a byte, and often write the 0 that it already had.
  writes = List.filled_by(node_count, _ => {
    List.filled_by(rng.below(200), _ => (rng.below(page_size), u8(rng.below(3))))
  })

  var expected_page = List<u8>(), expected_conflicts = List<Conflict>()
  for at in 0..page_size {
    var changes = List<Change>()
    for node, own in writes {
      (_, value) = own.last_where(write => write.0 == at) else continue
      if value != 0 { changes.push(Change { node, value }) }
    }

    expected_page.push(changes.first()?.value else 0)
    if changes.any(change => change.value != changes[0].value) {
      expected_conflicts.push(Conflict { address: start + at, changes })
    }
  }

  expect merged(rng.below(node_count), writes) == (expected_page, expected_conflicts)
}
