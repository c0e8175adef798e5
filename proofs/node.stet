// Lemmas that relate a node's pages to the bytes that it sees.

part of node

// The addresses from `address` to the end of its page are the rest of that page.
proof fn rest_of_page(node: Node, address: Int) {
  spec layout = node.homes.layout
  spec page = page_in(node.memory.drafts, node.homes, layout.page_of(address))
  spec offset = layout.offset_of(address)

  require 0 <= address < layout.size

  claim if node.is_coherent() { page.size == layout.held_page_size() }
  claim every at in address..address + layout.held_page_size() - offset {
    node.sees(at) == (page.get(offset + at - address) else 0)
  }
}

// So are the eight-byte integers that end in that page.
proof fn words_in_rest_of_page(node: Node, address: Int) {
  spec layout = node.homes.layout
  spec rest =
    page_in(node.memory.drafts, node.homes, layout.page_of(address))[layout.offset_of(address)..]

  require 0 <= address < layout.size

  claim if node.is_coherent() {
    every i in 0..rest.size / 8 { node.sees_u64(address + 8 * i) == rest.load_le64(8 * i) }
  }

  rest_of_page(node, address)
}

// Changing some bytes of a draft changes what the node sees at just their addresses.
proof fn wrote_in_page(before: Node, after: Node, address: Int, count: Int) {
  spec homes = before.homes
  spec page = homes.layout.page_of(address)
  spec offset = homes.layout.offset_of(address)
  spec was = page_in(before.memory.drafts, homes, page)
  spec now = page_in(after.memory.drafts, homes, page)

  require before.is_coherent(), identical(after.homes, homes)
  require homes.layout.holds(address, count), offset + count <= homes.layout.held_page_size()
  require every other: Int {
    if after.memory.copies.get(other) is some(bytes) { bytes == homes.page(other) }
  }

  require every other: Int {
    other == page or after.memory.drafts.get(other) == before.memory.drafts.get(other)
  }

  require now.size == was.size,
    every i in 0..was.size { offset <= i < offset + count or now[i] == was[i] }

  claim after.differs_only_in(address, count, before)
  claim after.is_coherent()
}
