test "a page's size is a power of two in the allowed range" {
  expect Layout.new(1000, each(Int.min_value(), -64, 0, 32, 96, 1 << 31)) fails :bad_page_size
}

test "a size that can't be paged is refused" {
  expect Layout.new(-1, 64) fails :negative_size
  expect Layout.new(64 * max_page_count, 64) succeeds
  expect Layout.new(64 * max_page_count + 1, 64) fails :too_large
  expect Layout.new(Int.max_value(), max_page_size) fails :too_large
  expect Layout.new(1 << 56, max_page_size) succeeds
  expect Layout.new((1 << 56) + 1, max_page_size) fails :too_large
}

test "the memory may end partway through a page" {
  layout = Layout.new(130, 64)
  expect layout.page_count() == 3 and layout.locate(129) == (2, 1)
  expect layout.check_range(122, 8) succeeds
  expect layout.check_range(123, 8) fails OutOfRange { address: 123, size: 8 }
}

test "a page that's larger than the memory is held as the smallest one that will do" {
  (size, held) = each((0, 64), (64, 64), (65, 128), (1 << 20, 1 << 20), ((1 << 29) + 1, 1 << 30))
  layout = Layout.new(size, max_page_size)
  expect layout.held_page_size() == held and layout.asked_page_size == max_page_size
}
