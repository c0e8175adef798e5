#!/bin/sh
# A page that's given back should leave nothing behind, not even room in a list, which for the
# smallest pages is half as much as their bytes. Nor should freeing that room make releases slow.
# This goes by stet's counts of the work and the heap, which are the same on any machine.

# Takes a call and a unit, and prints how many of that unit the call took.
cost_of() {
  stet eval dsm.stet --cost <<END | sed -n "/=> ok\$/,\$ s/.* \([0-9]*\) $2.*/\1/p"
// Some of 16 nodes take turns to rewrite the others' pages, and release all but the last few.
fn in_turn(turn_count: Int, kept_count: Int) {
  var cluster = Cluster.new(16, 64 * 4096, page_size: 64)
  for id in 0..turn_count {
    cluster.run_on(id, (edit node) => {
      for page in 0..4096 {
        if page / 256 != id { node.write_u32(64 * page, 0) }
      }

      _ = node.release(0, 64 * (4096 - kept_count))
    })
  }
}

// A node reads another's pages, and releases each when it has read held_count more.
fn window(held_count: Int) {
  var cluster = Cluster.new(2, 64 * 16_384, page_size: 64)
  cluster.run_on(1, (edit node) => {
    for page in 0..8192 + held_count {
      if page < 8192 { _ = node.read_u32(64 * page) }
      if page >= held_count { _ = node.release(64 * (page - held_count), 1) }
    }
  })
}

$1
END
}

status=0

# Takes a unit, a call, and another that may take up to the given percent more of that unit.
expect_close() {
  usual=$(cost_of "$2" "$1")
  cost=$(cost_of "$3" "$1")
  if [ -z "$usual" ] || [ -z "$cost" ]; then
    echo "$2 or $3 didn't run to its end"
    status=1
  elif [ $((100 * cost)) -gt $(((100 + $4) * usual)) ]; then
    echo "$3 took $cost $1, where $2 took $usual"
    status=1
  fi
}

expect_close "bytes of heap" "in_turn(1, 0)" "in_turn(16, 0)" 0
expect_close "bytes of heap" "in_turn(1, 1)" "in_turn(16, 1)" 1
expect_close "units of work" "window(8)" "window(1024)" 25
exit $status
