// A node's reads and writes of integers and floats. markers.tests has those of NaNs.

import dsm { Cluster, OutOfRange }
import ./helpers { get, meet }

const size = 200

fn two_nodes() -> Cluster { Cluster.new(2, size, page_size: 64) }

test "integers are little-endian, on either side of a page's end or across it" {
  address = each(56..=64)
  two_nodes().run_on(each(0, 1), (edit node) => {
    node.write_u64(address, 0x0807_0605_0403_0201)
    expect node.read_bytes(address - 1, 10) == [0, 1, 2, 3, 4, 5, 6, 7, 8, 0]
    expect node.read_u32(address + 1) == 0x0504_0302

    node.write_u32(address + 1, 0x0d0c_0b0a)
    expect node.read_u64(address) == 0x0807_060d_0c0b_0a01
  })
}

test "floats reach the other node" {
  var cluster = two_nodes()
  _ = cluster.run_round((edit node) => {
    if node.id == 0 { node.write_f64(124, -27.5) } else { node.write_f32(62, 0.1) }
  })

  expect cluster.run_on(1, (edit node) => node.read_f64(124)) == -27.5
  expect cluster.run_on(0, (edit node) => node.read_f32(62)) == 0.1
}

test "a row of floats is the same as one float at a time" {
  (address, count) = (each(0, 3, 8, 63), each(0, 1, 17))
  row = List.filled_by(count, i => F64(i + 1) / 3.0)
  var by_row = two_nodes(), by_float = two_nodes()
  by_row.run_on(0, (edit node) => node.write_f64s(address, row))
  by_float.run_on(0, (edit node) => {
    for i, value in row { node.write_f64(address + 8 * i, value) }
  })

  expect get(edit by_row, 0, 0, size) == get(edit by_float, 0, 0, size)

  _ = meet(edit by_float)
  var read_back = List.filled(count, 0.0)
  by_float.run_on(1, (edit node) => node.read_f64s(address, edit read_back))
  expect read_back == row
}

// The last page has room for these, but the memory ends before it does.
test "a value that runs past the end is refused, and none of it is written" {
  two_nodes().run_on(0, (edit node) => {
    var row = [1.1, 2.2]
    expect node.write_u32(size - 3, 0xffff_ffff) fails OutOfRange { address: 197, size: 4 }
    expect node.write_f64(size - 7, 1.1) fails OutOfRange { address: 193, size: 8 }
    expect node.write_f64s(size - 15, row) fails OutOfRange { address: 185, size: 16 }
    expect node.read_u32(size - 3) fails OutOfRange { address: 197, size: 4 }
    expect node.read_f64(size - 7) fails OutOfRange { address: 193, size: 8 }
    expect node.read_f64s(size - 15, edit row) fails OutOfRange { address: 185, size: 16 }
    expect row == [1.1, 2.2] and node.read_bytes(0, size).all(byte => byte == 0)
  })
}
