// Draws programs that use every call, on clusters of many shapes, and runs them on both the cluster
// and the plain version.

import dsm { Cluster, Conflict, DeclareError, Kind, Node, NodeError, OutOfRange, Rule }
import random { Rng }
import ./helpers { get }
import ./plain { Plain, Report, as_floats, list_of }
import ./plain_numbers { Declared }

// Which of a node's reads and writes moves the bytes.
type Call = bytes | into | int32 | int64 | float32 | float64 | row

table float_width(call: Call) -> Int? {
  :float32                            => 4
  :float64 or :row                    => 8
  :bytes or :into or :int32 or :int64 => none
}

// A write of these bytes, or a read that should find them. It may be out of range.
data Access { is_write: Bool, call: Call, address: Int, bytes: List<u8> }

// A release that should give back `count` pages, or be refused if that's none.
data Release { address: Int, size: Int, count: Int? }

type Step = access(Access) | release(Release)

// One node's work, which ends early with `failure` if its last access is out of range.
data Work { steps: List<Step> = [], failure: OutOfRange? = none }

fn Work.run(self, edit node: Node) fails OutOfRange {
  for step in @steps {
    match step {
      :access(access) if access.is_write => access.write(edit node)
      :access(access) => access.read(edit node)
      :release(release) => release.run(edit node)
    }
  }
}

fn Release.run(self, edit node: Node) {
  count = some(node.release(@address, @size)) catch _ { none }
  expect count == @count
}

fn Access.write(self, edit node: Node) fails OutOfRange {
  match @call {
    :bytes | :into => node.write_bytes(@address, @bytes)
    :int32 => node.write_u32(@address, @bytes.load_le32(0))
    :int64 => node.write_u64(@address, @bytes.load_le64(0))
    :float32 => node.write_f32(@address, F32.from_bits(@bytes.load_le32(0)))
    :float64 => node.write_f64(@address, F64.from_bits(@bytes.load_le64(0)))
    :row => node.write_f64s(@address, floats_in(@bytes))
  }
}

fn Access.read(self, edit node: Node) fails OutOfRange {
  var found = List.filled(@bytes.size, u8(0xee))
  match @call {
    :bytes => found = node.read_bytes(@address, @bytes.size)
    :into => node.read_into(@address, edit found)
    :int32 => found.store_le32(0, node.read_u32(@address))
    :int64 => found.store_le64(0, node.read_u64(@address))
    :float32 => found.store_le32(0, node.read_f32(@address).bits())
    :float64 => found.store_le64(0, node.read_f64(@address).bits())
    :row => {
      var row = floats_in(found)
      node.read_f64s(@address, edit row)
      for i, float in row { found.store_le64(8 * i, float.bits()) }
    }
  }

  expect found == @bytes
}

fn floats_in(bytes: [u8]) -> List<F64> {
  List.filled_by(bytes.size / 8, i => F64.from_bits(bytes.load_le64(8 * i)))
}

// Most accesses start near the edge of a page or a block, so that nodes meet there. A few are out
// of range.
fn any_access(plain: Plain, edit rng: Rng) -> Access {
  memory_size = plain.agreed.size
  call = Call.all[rng.below(Call.all.size)]
  longest = min(memory_size, [3, 20, 200, 2 * plain.page_size][rng.below(4)])
  size = match call {
    :bytes | :into => rng.between(0, longest)
    :int32 | :float32 => 4
    :int64 | :float64 => 8
    :row => 8 * rng.between(0, longest / 8)
  }

  step = [1, 64, plain.page_size, plain.page_size][rng.below(4)]
  near = rng.between(0, memory_size / step) * step + rng.between(-9, 2)
  address = if rng.chance(0.05) {
    [-1, memory_size - size + 1, Int.min_value(), Int.max_value()][rng.below(4)]
  } else {
    max(0, min(near, memory_size - size))
  }

  Access { is_write: rng.chance(0.6), call, address, bytes: any_bytes(size, edit rng) }
}

// With few values, nodes often agree, tie or write what was there. A run of one value changes whole
// blocks. The second set of values makes many different NaNs, of both widths.
fn any_bytes(size: Int, edit rng: Rng) -> List<u8> {
  values: [u8; 3] = if rng.chance(0.6) { [0, 1, 0x82] } else { [0xff, 0x7f, 0xf8] }
  if rng.chance(0.5) { return List.filled(size, values[rng.below(3)]) }
  List.filled_by(size, _ => values[rng.below(3)])
}

// Draws a node's work and does it on the plain version, which says what each read should find.
fn any_work(edit plain: Plain, id: Int, edit rng: Rng) -> Work {
  var work = Work {}
  for _ in 0..rng.below(5) {
    var access = any_access(plain, edit rng)
    (address, size) = (access.address, access.bytes.size)
    if not 0 <= address <= plain.agreed.size - size {
      work.failure = OutOfRange { address, size }
    } else if access.is_write {
      if float_width(access.call) is some(width) {
        plain.write_floats(id, address, access.bytes, width)
      } else {
        plain.write_bytes(id, address, access.bytes)
      }
    } else {
      access.bytes = plain.read_bytes(id, address, size)
      if float_width(access.call) is some(width) { access.bytes = as_floats(access.bytes, width) }
    }

    work.steps.push(:access(access))
    if work.failure is not none { break }
    if rng.chance(0.25) {
      work.steps.push(:release(any_release(edit plain, id, edit rng)))
    }
  }

  work
}

// Most have the range of an access, and the rest may span any part of the memory.
fn any_release(edit plain: Plain, id: Int, edit rng: Rng) -> Release {
  access = any_access(plain, edit rng)
  var address = access.address, size = access.bytes.size
  if rng.chance(0.3) {
    size = rng.between(0, plain.agreed.size)
    address = rng.between(0, plain.agreed.size - size)
  }

  if not 0 <= address <= plain.agreed.size - size { return Release { address, size, count: none } }
  Release { address, size, count: plain.release(id, address, size) }
}

// The two versions, and what the test knows of the barrier.
type Pair { cluster: Cluster, plain: Plain, is_waiting: List<Bool>, last_report: Report }

fn Pair.new(node_count: Int, size: Int, page_size: Int) -> Pair {
  Pair {
    cluster: Cluster.new(node_count, size, page_size),
    plain: Plain.new(node_count, size, page_size),
    is_waiting: List.filled(node_count, false),
    last_report: Report {},
  }
}

fn Pair.run_on(edit self, id: Int, edit rng: Rng) {
  if @is_waiting[id] {
    expect @cluster.run_on(id, (edit node) => node.id) fails NodeError.waiting(_)
    return
  }

  expect @cluster.run_on(id, (edit node) => list_of(node.conflicts()))
    == @last_report.conflicts.filter(conflict => nodes_in(conflict).has(id))

  work = any_work(edit @plain, id, edit rng)
  var failure: OutOfRange? = none
  @cluster.run_on(id, (edit node) => work.run(edit node)) catch OutOfRange(refused) {
    failure = refused
  }

  expect failure == work.failure
}

fn nodes_in(conflict: Conflict) -> List<Int> {
  number = conflict.number else return conflict.changes.map(by => by.node)
  number.changes.map(by => by.node)
}

// Like the accesses, most declarations are near an edge. Many are refused.
fn Pair.declare(edit self, edit rng: Rng) {
  number = Declared { kind: Kind.all[rng.below(4)], rule: Rule.all[rng.below(4)] }
  step = [64, @plain.page_size][rng.below(2)]
  edge = rng.between(0, @plain.agreed.size / step) * step
  address = edge + rng.between(-3, 2) * if rng.chance(0.9) { number.width() } else { 2 }
  count = rng.between(0, [1, 2, 3, 20, @plain.page_size / 3][rng.below(5)])

  var refusal: DeclareError? = none
  @cluster.declare(address, count, number.kind, number.rule) catch why { refusal = why }
  expect refusal == @plain.declare(address, count, number)
}

fn Pair.arrive(edit self, id: Int) {
  if @is_waiting[id] {
    expect @cluster.arrive(id) fails :waiting(id)
    return
  }

  @is_waiting[id] = true
  expect @cluster.arrive(id).map(Report.of) == @end_round()
}

fn Pair.run_round(edit self, edit rng: Rng) {
  // A waiting node mustn't run, and this write would show if it did.
  stray = Access { is_write: true, call: :bytes, address: 0, bytes: [9] }
  var works = List.filled(@is_waiting.size, Work { steps: [:access(stray)] })
  for id in 0..works.size {
    if @is_waiting[id] { continue }
    works[id] = any_work(edit @plain, id, edit rng)
    @is_waiting[id] = works[id].failure is none
  }

  var failure: OutOfRange? = none
  report = some(@cluster.run_round((edit node) => works[node.id].run(edit node))) catch refused {
    failure = refused
    none
  }

  expect failure == works.filter_map(work => work.failure).first()
  expect report.map(Report.of) == @end_round()
}

// Ends the plain version's round if every node has arrived.
fn Pair.end_round(edit self) -> Report? {
  if @is_waiting.has(false) { return none }
  @is_waiting.fill(false)
  @last_report = @plain.barrier()
  @last_report
}

fn Pair.compare_homes(self) {
  for page, home in @plain.homes { expect @cluster.home_of(page * @plain.page_size) == home }
}

// Ends the last round, and compares the homes and all that each node sees.
fn Pair.finish(edit self) {
  for id, waits in copy @is_waiting {
    if not waits { @arrive(id) }
  }

  @compare_homes()
  for id in 0..@is_waiting.size {
    expect get(edit @cluster, id, 0, @plain.agreed.size) == @plain.agreed
  }
}

fn compare(
  node_count: Int,
  page_size: Int,
  most_pages: Int,
  edit rng: Rng,
  declares: Bool = false,
) {
  size = rng.between(1, most_pages) * page_size - [0, rng.below(page_size)][rng.below(2)]
  compare_on(node_count, size, page_size, edit rng, declares)
}

fn compare_on(node_count: Int, size: Int, page_size: Int, edit rng: Rng, declares: Bool) {
  var pair = Pair.new(node_count, size, page_size)
  for _ in 0..20 {
    while declares and rng.chance(0.6) { pair.declare(edit rng) }
    match rng.below(5) {
      0 | 1 => pair.run_on(rng.below(node_count), edit rng)
      2 => pair.arrive(rng.below(node_count))
      else => pair.run_round(edit rng)
    }

    pair.compare_homes()
  }

  pair.finish()
}

test "programs on small pages agree with the plain version" (seed: u32) {
  var rng = random.new(seed)
  compare(rng.between(1, 8), 64 << rng.below(5), most_pages: 8, edit rng)
}

test "programs on pages of the default size and larger agree with the plain version" (seed: u32) {
  set_time_limit(120s)
  var rng = random.new(seed)
  compare(rng.between(2, 5), [4096, 4096, 8192, 32_768][rng.below(4)], most_pages: 3, edit rng)
}

test "programs on many nodes agree with the plain version" (seed: u32) {
  set_time_limit(120s)
  var rng = random.new(seed)
  compare([rng.between(9, 40), 65, 300][rng.below(3)], 64 << rng.below(2), most_pages: 5, edit rng)
}

test "programs that declare numbers agree with the plain version" (seed: u32) {
  set_time_limit(120s)
  var rng = random.new(seed)
  compare(rng.between(1, 8), 64 << rng.below(3), most_pages: 4, edit rng, declares: true)
}

test "so do those that declare them on large pages, or on many nodes" (seed: u32) {
  set_time_limit(120s)
  var rng = random.new(seed)
  (node_count, page_size) = [(4, 4096), (3, 8192), (30, 128), (100, 64)][rng.below(4)]
  compare(node_count, page_size, most_pages: 3, edit rng, declares: true)
}

test "so do those whose page is larger than the memory" (seed: u32) {
  set_time_limit(120s)
  var rng = random.new(seed)
  size = (32 << rng.below(6)) + rng.between(-1, 1)
  compare_on(rng.between(1, 5), size, 2048 << rng.below(20), edit rng, declares: rng.chance(0.5))
}

test "so do long ones whose nodes run and arrive in any order, even with no memory" (seed: u32) {
  set_time_limit(120s)
  var rng = random.new(seed)
  node_count = rng.between(1, 5)
  size = if rng.chance(0.05) { 0 } else { rng.between(1, 600) }
  var pair = Pair.new(node_count, size, 64 << rng.below(3))
  for _ in 0..150 {
    id = rng.below(node_count)
    if rng.chance(0.3) { pair.arrive(id) } else { pair.run_on(id, edit rng) }
  }

  pair.finish()
}
