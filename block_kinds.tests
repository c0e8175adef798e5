test "a number is found at its first byte, and is touched by just its own bytes" {
  kind = each(Kind.all)
  for start in 0..64 by kind.width {
    var kinds = BlockKinds.empty()
    kinds.set(start, kind)
    for k in 0..64 {
      expect kinds.get(k) == if k == start { some(kind) } else { none }
      expect kinds.touched_by(u64(1) << k) == u64(start <= k < start + kind.width) << start
    }
  }
}
