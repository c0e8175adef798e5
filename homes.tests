// The node with each number changed that many bytes.
fn home_after(home: Int, changed: [Size]) -> Int {
  next_home(home, List.filled_by(changed.size, node => Tally { node, changed: changed[node] }))
}

test home_after {
  0, [1, 9, 3] => 1
  2, [1, 9, 9] => 2
  1, [9, 9, 1] => 1
  0, [1, 9, 9] => 1
  2, [0, 0]    => 2
  2, []        => 2
}

test "the first homes divide the pages into equal runs" {
  homes = Homes.new(Layout.new(7 * 64, 64), 3)
  expect List.filled_by(7, page => homes.home(page)) == [0, 0, 0, 1, 1, 2, 2]
}

test "a page is all zeros until it's published" {
  var homes = Homes.new(Layout.new(128, 64), 2)
  homes.publish(0, 1, List.filled(64, u8(5)))
  expect homes.home(0) == 1 and homes.contents(0) == List.filled(64, u8(5))
  expect homes.contents(1) == List.filled(64, u8(0))
}
