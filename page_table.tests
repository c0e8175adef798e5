type Page = Int where 0 <= it < 4
type Step = add(Page, u8) | remove(Page) | remove_and_shrink(Page) | clear

test "it behaves like a Map" (steps: List<Step>) {
  var pages = PageTable.new(4), model = Map<Int, u8>()
  for step in steps {
    match step {
      :add(page, byte) => if not model.has(page) {
        pages.add(page, [byte])
        model[page] = byte
      }
      :remove(page) => {
        pages.remove(page)
        _ = model.swap_remove(page)
      }
      :remove_and_shrink(page) => {
        pages.remove_and_shrink(page)
        _ = model.swap_remove(page)
      }
      :clear => {
        pages.clear()
        model.clear()
      }
    }

    expect pages.frames.size == model.size
    for page in 0..4 { expect pages.has(page) == model.has(page) }
    for page, byte in model { expect pages.bytes(page) == [byte] }
  }
}
