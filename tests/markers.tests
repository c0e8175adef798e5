// Grids mark missing data with NaNs of many bit patterns, but a float has just one NaN.

import dsm { Cluster }
import random
import ./helpers { get, marker, meet, put, standard_nan }

// Returns two nodes that have met at a barrier since node 0 stored these bytes.
fn storing(address: Int, bytes: [u8], page_size: Int = 4096) -> Cluster {
  var cluster = Cluster.new(2, 4096, page_size)
  put(edit cluster, 0, address, bytes)
  _ = meet(edit cluster)
  cluster
}

test "a NaN that's written back as a float keeps its bits" {
  address = each(0, 62)
  Cluster.new(2, 200, page_size: 64).run_on(0, (edit node) => {
    node.write_bytes(address, List.filled(20, u8(0xff)))

    var row = [0.0]
    node.read_f64s(address, edit row)
    node.write_f64s(address, row)
    expect node.read_u64(address) == 0xffff_ffff_ffff_ffff

    node.write_f64(address + 8, node.read_f64(address + 8))
    expect node.read_u64(address + 8) == 0xffff_ffff_ffff_ffff

    node.write_f32(address + 16, node.read_f32(address + 16))
    expect node.read_u32(address + 16) == 0xffff_ffff
  })
}

test "writing a row back leaves its gap for another node to fill" {
  gap: u64 = each(marker, 0xffff_ffff_ffff_ffff, 0xfff8_0000_0000_0000)
  var cluster = storing(8, gap.le_bytes())
  report = cluster.run_round((edit node) => {
    if node.id == 0 {
      var row = [0.0; 2]
      node.read_f64s(0, edit row)
      row[0] = 1.0
      node.write_f64s(0, row)
    } else {
      node.write_f64(8, 12.5)
    }
  })

  for id in 0..2 {
    expect cluster.run_on(id, (edit node) => (node.read_f64(0), node.read_f64(8))) == (1.0, 12.5)
  }

  expect report.conflicts.is_empty()
}

test "NaNs that are written back across two pages aren't a change" {
  ones = List.filled(24, u8(0xff))
  var cluster = storing(60, ones, page_size: 64)
  cluster.run_on(1, (edit node) => {
    var row = [0.0; 3]
    node.read_f64s(60, edit row)
    node.write_f64s(60, row)
    node.write_f64(62, node.read_f64(62))
    node.write_f32(62, node.read_f32(62))
  })

  report = meet(edit cluster)
  expect report == dsm.Report { traffic: dsm.Traffic { fetched_pages: 2, fetched_bytes: 128 } }
  expect get(edit cluster, each(0, 1), 60, 24) == ones
}

test "a NaN written over a number or infinity is the standard one" {
  var cluster = storing(0, concat([marker.le_bytes(), F64.infinity().bits().le_bytes()]))
  cluster.run_on(1, (edit node) => {
    node.write_f64(0, 5.0)
    node.write_f64s(0, [F64.from_bits(marker); 2])
    expect node.read_u64(0) == standard_nan and node.read_u64(8) == standard_nan
  })

  _ = meet(edit cluster)
  address = each(0, 8)
  expect cluster.run_on(each(0, 1), (edit node) => node.read_u64(address)) == standard_nan
}

test "an integer replaces one NaN with another" {
  var cluster = storing(0, marker.le_bytes())
  cluster.run_on(1, (edit node) => node.write_u64(0, standard_nan))
  _ = meet(edit cluster)
  expect cluster.run_on(0, (edit node) => node.read_u64(0)) == standard_nan
}

// Side by side, these make zeros, subnormals, infinities and NaNs, of both signs and both widths.
const halves: [u32; 8] = [
  0, 1, 0x8000_0000, 0x7f80_0000, 0xff80_0001, 0x7ff0_0000, 0xfff0_0000, 0xffff_ffff,
]

test "writing floats back changes no byte, whatever the memory held" (seed: u32) {
  var rng = random.new(seed), bytes = List<u8>()
  for _ in 0..64 {
    if rng.chance(0.2) { bytes.append(rng.bytes(4)) } else { bytes.put_le32(halves[rng.below(8)]) }
  }

  start = rng.below(64)
  storing(start, bytes, page_size: 64).run_on(rng.below(2), (edit node) => {
    for address in start..start + bytes.size {
      var row = List.filled(rng.below(20), 0.0)
      node.read_f64s(address, edit row)
      node.write_f64s(address, row)
      node.write_f64(address, node.read_f64(address))
      node.write_f32(address, node.read_f32(address))
      expect node.read_bytes(start, bytes.size) == bytes
    }
  })
}
