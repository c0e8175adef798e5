#!/bin/sh
# A page that's given back should leave nothing behind, not even room in a list, which for the
# smallest pages is half as much as their bytes. Nor should freeing that room make releases slow.
# A release's work should follow the pages in its range or those that the node holds, whichever are
# fewer, and not the size of a page that has to stay.
. test/helpers/cost.sh

definitions() {
  cat <<'END'
// Some of 16 nodes take turns to rewrite the others' pages, and release all but the last few.
fn in_turn(turn_count: Int, kept_count: Int) {
  var cluster = Cluster.new(16, 64 * 4096, page_size: 64)
  for id in 0..turn_count {
    cluster.run_on(id, (edit node) => {
      for page in 0..4096 {
        if page / 256 != id { node.write_u32(64 * page, 0) }
      }

      _ = node.release(0, 64 * (4096 - kept_count))
    })
  }
}

// A node reads another's pages, and releases each when it has read held_count more.
fn window(held_count: Int) {
  var cluster = Cluster.new(2, 64 * 16_384, page_size: 64)
  cluster.run_on(1, (edit node) => {
    for page in 0..8192 + held_count {
      if page < 8192 { _ = node.read_u32(64 * page) }
      if page >= held_count { _ = node.release(64 * (page - held_count), 1) }
    }
  })
}

// A node holds some pages that it has changed, and releases the same range a number of times.
fn repeating(held_count: Int, range_count: Int, times: Int) {
  var cluster = Cluster.new(2, 64 * 65_536, page_size: 64)
  cluster.run_on(1, (edit node) => {
    for page in 0..held_count { node.write_u32(64 * page, 1) }
    for _ in 0..times { _ = node.release(0, 64 * range_count) }
  })
}

type Order = up | down | inward | outward | scattered
type Job = fill | one_byte_each | put_back | put_back_in_reverse | slide | try_each

const row_count = 1024
const row_size = 1024

fn row_at(order: Order, turn: Int) -> Int {
  match order {
    :up => turn
    :down => row_count - 1 - turn
    :inward => if turn % 2 == 0 { turn / 2 } else { row_count - 1 - turn / 2 }
    :outward => row_at(:inward, row_count - 1 - turn)
    :scattered => (500 + 389 * turn) % row_count
  }
}

// Returns a job's writes, as the turn of each row, and the bytes that go at its end.
fn writes_of(job: Job) -> List<(Int, List<u8>)> {
  (full, empty) = (List.filled(row_size, u8(1)), List.filled(row_size, u8(0)))
  turns = List.filled_by(row_count, turn => turn)
  filling = turns.map(turn => (turn, full))
  match job {
    :fill => filling
    :one_byte_each => turns.map(turn => (turn, copy full[..1]))
    :put_back => filling + turns.map(turn => (turn, empty))
    :put_back_in_reverse => filling + turns.reversed().map(turn => (turn, empty))

    // Each row is put back once the next is written.
    :slide => filling[..1] + turns[1..].flat_map(turn => [(turn, full), (turn - 1, empty)])

    // The first row stays, and each other is put back at once.
    :try_each => filling[..1] + turns[1..].flat_map(turn => [(turn, full), (turn, empty)])
  }
}

// A node writes the rows of another's page, and may release each as it goes.
fn on_one_page(job: Job, order: Order, releases: Bool) {
  var cluster = Cluster.new(2, row_count * row_size, page_size: row_count * row_size)
  cluster.run_on(1, (edit node) => {
    for (turn, bytes) in writes_of(job) {
      end = (row_at(order, turn) + 1) * row_size
      node.write_bytes(end - bytes.size, bytes)
      if releases { _ = node.release(end - row_size, row_size) }
    }
  })
}
END
}

expect_percent 100 heap_of "in_turn(1, 0)" "in_turn(16, 0)"
expect_percent 101 heap_of "in_turn(1, 1)" "in_turn(16, 1)"
expect_percent 125 work_of "window(8)" "window(1024)"

# Takes the first two arguments of `repeating`, and prints the work of one release.
work_of_release() {
  none=$(work_of "repeating($1, 0)") && ten=$(work_of "repeating($1, 10)") &&
    echo $(((ten - none) / 10))
}

for held in 0 16 4096; do
  for range in 1 16 4096 65536; do
    fewer=$((held < range ? held : range))
    expect_at_most $((100 + 60 * fewer)) work_of_release "$held, $range"
  done
done

expect_cheap_releases() {
  expect_percent 150 work_of "on_one_page(:$1, :$2, false)" "on_one_page(:$1, :$2, true)"
}

for job in fill one_byte_each put_back put_back_in_reverse try_each; do
  for order in up down inward outward scattered; do expect_cheap_releases $job $order; done
done

for order in up down; do expect_cheap_releases slide $order; done
