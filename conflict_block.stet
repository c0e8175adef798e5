// Conflicts, packed a block at a time as a diff's changes are. A Conflict takes far more room than
// the byte that it's about, so each is only made when it's asked for.

part proofs/conflict_block

import masks
import ./block_kinds { BlockKinds }
import ./diff { bits_below, block_size, whole_block }
import ./kind { Kind, max_width }
import ./rule { NumberChange }

// With up to this many parties, it's cheap to look at them all for each of a block's conflicts.
const max_uncrowded_parties = 64

// A value that a node gave to a byte.
pub data Change { node: Int, value: u8 }

// A byte or a declared number that nodes changed to different values in one round, or a sum whose
// parts couldn't be added. For a byte, `changes` has every node that changed it, in the order of
// their numbers, and the byte now has the first one's value. For a number, `changes` is empty, and
// `number` has the whole values.
pub data Conflict { address: Int, changes: List<Change> = [], number: NumberConflict? = none }

// `changes` has each of a number's changers, in order, and the number now has the first one's bits.
pub data NumberConflict { kind: Kind, changes: List<NumberChange> }

Conflict is Shown {
  fn text(self) -> Text {
    wrote = if @number is some(number) {
      number.changes.map(change => "node {change.node} wrote {number.kind.show(change.bits)}")
    } else {
      @changes.map(change => "node {change.node} wrote {change.value}")
    }

    "conflict at address {@address}: {wrote.join(", ")}"
  }
}

// A node, and a mask of the bytes that it changed. A number's first byte stands for all of it.
pub data Party { node: Int, mask: u64 }

// Some nodes' changes to the block at address `start`. Each party's values follow those of the one
// before it, with no gaps. Where there are numbers, whose unchanged bytes matter too, a party's
// values are its whole copy of the block.
pub type BlockChanges {
  pub readonly start: Size,
  pub readonly kinds: BlockKinds,
  pub readonly parties: List<Party> = [],
  values: List<u8> = [],
}
  claim every j, party in @parties {
    every i in 0..j { @parties[i].node < party.node }
  }
  claim @values.size == value_count(@parties, @kinds)

pub fn BlockChanges.new(start: Size, kinds: BlockKinds = BlockKinds.empty()) -> BlockChanges {
  claim result.start == start and result.kinds == kinds
  claim every k in 0..block_size {
    result.changes_to(k).is_empty() and result.changes_to_number(k).is_empty()
  }

  BlockChanges { start, kinds }
}

// Adds the bytes that are in `mask`, from a node's copy of the block. Nodes are added in order.
pub inline fn BlockChanges.add(edit self, node: Int, mask: u64, bytes: [u8]) {
  require bytes.size == block_size
  require @parties.is_empty() or @parties[@parties.size - 1].node < node

  claim @has_added(node, mask, bytes, old self)

  first = @values.size
  kept = kept_bytes(mask, @kinds)
  @values.grow_by(kept.count_ones(), 0)
  diff.pack(bytes, kept, edit @values[first..])
  @parties.push(Party { node, mask })
  prove @values[..first] == old @values and @parties[..@parties.size - 1] == old @parties
  prove if not @kinds.is_empty() { @values[first..] == bytes } by { diff.whole_block_is_in_place() }
}

// Returns the conflict at byte `k` of the block.
pub simd fn BlockChanges.unpack(self, k: masks.Lane64) -> Conflict {
  claim result == @conflict_at(k)

  if @kinds.get(k) is some(kind) {
    changes = @unpack_number(k, kind)
    return Conflict { address: @start + k, number: NumberConflict { kind, changes } }
  }

  var changes = List<Change>(), first = 0
  changes.reserve_exact(4)  // This is faster than letting the first push make room.
  for done, party in @parties {
    invariant first == value_count(@parties[..done], @kinds) and 0 <= first <= @values.size
    invariant changes == changes_in(@parties[..done], @values[..first], @kinds, k)

    kept = kept_bytes(party.mask, @kinds)
    if ((party.mask >> k) & 1) == 1 {
      earlier = kept & ((u64(1) << k) - 1)
      prove earlier.count_ones() == bits_below(kept, k)
      proof diff.values_have_room(kept)
      changes.push(Change { node: party.node, value: @values[first + earlier.count_ones()] })
    }

    first += kept.count_ones()
  }

  Conflict { address: @start + k, changes }
}

// Returns the changes to the number that starts at byte `k` of the block.
pub fn BlockChanges.unpack_number(self, k: masks.Lane64, kind: Kind) -> List<NumberChange> {
  claim if @kinds.kind_at(k) == kind { result == @changes_to_number(k) }

  var changes = List<NumberChange>()
  for done, party in @parties {
    invariant if @kinds.kind_at(k) == kind {
      changes == number_changes_in(@parties[..done], @values[..done * block_size], kind, k)
    }

    if ((party.mask >> k) & 1) == 1 {
      bits = kind.load(@values.chunk(done, block_size), k)
      changes.push(NumberChange { node: party.node, bits })
    }
  }

  changes
}

// Returns a mask of the bytes whose values are kept, for a party that has this mask.
inline fn kept_bytes(mask: u64, kinds: BlockKinds) -> u64 {
  if kinds.is_empty() { mask } else { whole_block }
}

// The conflicts at the bytes of a block that are in `mask`. `ready` has any that were unpacked
// ahead.
pub type ConflictBlock {
  pub readonly changes: BlockChanges,
  pub readonly mask: u64,
  ready: List<Conflict>,
}
  claim every conflict in @ready { @changes.has_conflict(conflict) }

pub fn ConflictBlock.new(take changes: BlockChanges, mask: u64) -> ConflictBlock {
  claim identical(result.changes, changes) and result.mask == mask

  var ready = List<Conflict>()
  if changes.is_crowded() {
    for k in 0..block_size {
      if ((mask >> k) & 1) == 1 { ready.push(changes.unpack(k)) }
    }
  }

  ConflictBlock { changes, mask, ready }
}

// Returns the conflict at byte `k` of the block.
pub fn ConflictBlock.conflict(self, k: masks.Lane64) -> Conflict {
  claim result == @changes.conflict_at(k)

  @ready.first_where(conflict => conflict.address == @changes.start + k) else @changes.unpack(k)
}

// Whether many nodes changed about one number each. Unpacking a conflict looks at every party, and
// every party may ask, so it's worth doing just once for a block that has so few changes.
fn BlockChanges.is_crowded(self) -> Bool {
  @parties.size > max_uncrowded_parties and @values.size <= max_width * @parties.size
}

// The conflicts that some blocks stand for.
pub spec fn unpacked(blocks: [ConflictBlock]) -> List<Conflict> {
  blocks.flat_map(block => block.changes.conflicts_in(block.mask))
}

pub spec fn BlockChanges.conflicts_in(self, mask: u64) -> List<Conflict> {
  opaque

  decreases mask

  if mask == 0 { return [] }
  [@conflict_at(masks.first_set_bit(mask))] + @conflicts_in(masks.clear_first_set_bit(mask))
}

pub spec fn BlockChanges.conflict_at(self, k: masks.Lane64) -> Conflict {
  address = @start + k
  kind = @kinds.kind_at(k) else return Conflict { address, changes: @changes_to(k) }
  Conflict { address, number: NumberConflict { kind, changes: @changes_to_number(k) } }
}

// Whether it's `before`, with a node's change to each byte and number that's in `mask`.
pub spec fn BlockChanges.has_added(
  self,
  node: Int,
  mask: u64,
  bytes: [u8],
  before: BlockChanges,
) -> Bool {
  @start == before.start
    and @kinds == before.kinds
    and bytes.size == block_size
    and (every k in 0..block_size {
      was = before.changes_to(k)
      @changes_to(k)
        == if has_bit(mask, k) { was + [Change { node, value: bytes[k] }] } else { was }
    })
    and every k in 0..block_size {
      was = before.changes_to_number(k)
      @changes_to_number(k)
        == if has_bit(mask, k) and @kinds.kind_at(k) is some(kind) {
          was + [NumberChange { node, bits: kind.bits_at(bytes, k) }]
        } else {
          was
        }
    }
}

pub spec fn BlockChanges.has_conflict(self, conflict: Conflict) -> Bool {
  k = conflict.address - @start
  0 <= k < block_size and conflict == @conflict_at(k)
}

// The changes to byte `k` of the block, in the order of the nodes.
pub spec fn BlockChanges.changes_to(self, k: Int) -> List<Change> {
  changes_in(@parties, @values, @kinds, k)
}

// The same, for the number that starts there.
pub spec fn BlockChanges.changes_to_number(self, k: Int) -> List<NumberChange> {
  kind = @kinds.kind_at(k) else return []
  number_changes_in(@parties, @values, kind, k)
}

pub spec fn Conflict.is_of_byte(self, changes: [Change]) -> Bool {
  @changes == changes and @number is none
}

pub spec fn Conflict.is_of_number(self, kind: Kind, changes: [NumberChange]) -> Bool {
  @changes.is_empty() and @number is some(own) and own.kind == kind and own.changes == changes
}

// Whether the node is one of those that changed the byte or the number.
pub spec fn Conflict.involves(self, node: Int) -> Bool {
  if @number is some(number) {
    return any change in number.changes { change.node == node }
  }

  any change in @changes { change.node == node }
}

// The conflicts that a node had a part in.
pub spec fn involving(node: Int, conflicts: [Conflict]) -> List<Conflict> {
  conflicts.filter(conflict => conflict.involves(node))
}

// Whether the conflicts are in the order of their addresses, with none repeated.
pub spec fn are_by_address(conflicts: [Conflict]) -> Bool {
  every j in 0..conflicts.size {
    every i in 0..j { conflicts[i].address < conflicts[j].address }
  }
}
