test "a number is stored in its own bytes, and loaded back" {
  kind = each(Kind.all)
  var bytes = [u8(9); 16]
  kind.store(edit bytes, 4, 0x0201)
  expect bytes[3..7] == [9, 1, 2, 0] and bytes.count(byte => byte != 9) == kind.width
  expect kind.load(bytes, 4) == 0x0201
}

test "bits are shown as the number that they are" {
  expect Kind.u64.show(1 << 63) == "9223372036854775808"
  expect Kind.f32.show(0x3dcc_cccd) == "0.1" and Kind.f64.show((0.1).bits()) == "0.1"
  expect Kind.f32.show(1 << 31) == "-0" and Kind.f64.show(1 << 63) == "-0"
  expect Kind.f64.show(0x7ff0_0000_0000_07a2) == "NaN"
}
