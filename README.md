# dsm

A distributed shared memory for simulated nodes, as a Stet package. The nodes share one address space, and several may write the same page at once. A node fetches a page when it first touches it, and keeps an untouched twin of each page that it writes. At a barrier, each changed page's home moves to the node that changed it most, and the other writers send it only their changed bytes.

Add it with `stet add DIR local/dsm`, where DIR is this folder.

```stet
import local/dsm { Cluster }

fn main() {
  var cluster = Cluster.new(node_count: 4, size: 1 << 20)

  // All four nodes write the same page, and then meet at the barrier.
  report = cluster.run_round((edit node) => node.write_f64(8 * node.id, F64(node.id) + 0.5))
  for conflict in report.conflicts.first_items(10) { Log.line("{conflict}") }

  // Now any node sees all four writes.
  var row = [0.0; 4]
  cluster.run_on(3, (edit node) => node.read_f64s(0, edit row))
  Console.print("{row[0]} {row[1]} {row[2]} {row[3]}")  // 0.5 1.5 2.5 3.5
}
```

demo/ runs a small monsoon model on four nodes, and draws it: `stet build demo/main.stet -o tmp/demo && tmp/demo`.

## Totals and extremes
Declare the numbers that several nodes write, and say how their values combine.

```stet
import local/dsm { Cluster }

const rain = 0
const strongest_wind = 8

fn main() {
  var cluster = Cluster.new(node_count: 4, size: 1 << 20)
  cluster.declare(rain, count: 1, kind: :f64, rule: :sum)
  cluster.declare(strongest_wind, count: 1, kind: :f64, rule: :max)

  // An extreme needs a starting value that any real one beats.
  _ = cluster.run_round((edit node) => {
    if node.id == 0 { node.write_f64(strongest_wind, -F64.infinity()) }
  })

  for gusts in [[12.0, 25.5, 9.0, 18.0], [20.0, 7.5, 11.0, 16.0]] {
    report = cluster.run_round((edit node) => {
      node.write_f64(rain, node.read_f64(rain) + 5.0)
      node.write_f64(strongest_wind, max(node.read_f64(strongest_wind), gusts[node.id]))
    })

    for conflict in report.conflicts.first_items(10) { Log.line("{conflict}") }
  }

  cluster.run_on(0, (edit node) => {
    Console.print("{node.read_f64(rain)} {node.read_f64(strongest_wind)}")  // 40 25.5
  })

  // One node resets the total, in a round of its own.
  _ = cluster.run_round((edit node) => {
    if node.id == 0 { node.write_f64(rain, 0.0) }
  })
}
```

**Update a total or an extreme from the value that the node reads.** A node's part of a sum is what it left minus the old value. The old value takes no part in a min or a max, so a node that just writes its own gust can lower the record.

**An extreme needs a starting value:** minus infinity for a max, and plus infinity for a min. The memory starts as zeros, so without one, the lowest of pressures from 990 to 993 is 0.0.

**A node that leaves the old value takes no part,** so one number can't give each round's own extreme. If four nodes write 30.0, 12.0, 9.0 and 5.0 to a max in every round, it reads 30, 12, 30, 12, with no conflict. Use [two numbers in turn](#each-steps-own-extreme) for that.

**Reset a sum from just one node, in a round when no other changes it.** Two nodes that both write 0.0 over 40.0 each take 40.0 away, and leave -40.0.

A number's kind is `:u32`, `:u64`, `:f32` or `:f64`. Its *changers* are the nodes that left any of its bytes different from the last barrier. With none it stays, and with one it takes exactly that node's bits. With several:

| Rule | What the number becomes |
|-|-|
| `:single` | The lowest-numbered changer's whole value. It's a conflict unless all left the same bits. |
| `:sum` | That changer's value, plus each other's value minus the old one, in node order. Equal values each count. Integers wrap, and floats round to their own width at each step. |
| `:min`, `:max` | The least or greatest of the changers' values. |

Combining is no conflict, but missing data can't be combined. If a changer left a NaN, or a sum's old value isn't finite, the number is settled and reported as under `:single`. Such a sum keeps only one changer's part, so several changers are a conflict even if they all left the same bits, unless those bits are a NaN.

Reads and writes of every kind work on declared memory as on any other. Homes, fetches and traffic still go by the bytes that each node changed.

## Each step's own extreme
Use two numbers in turn. In each step, every node writes its value to one, and one node puts the starting value back in the other. That takes no extra barrier.

```stet
import local/dsm { Cluster }

const calm = -F64.infinity()

// The address of a step's strongest wind.
fn strongest_wind(step: Int) -> Int { 8 * (step % 2) }

fn main() {
  var cluster = Cluster.new(node_count: 4, size: 1 << 20)
  cluster.declare(0, count: 2, kind: :f64, rule: :max)
  _ = cluster.run_round((edit node) => {
    if node.id == 0 { node.write_f64s(0, [calm; 2]) }
  })

  steady = [30.0, 12.0, 9.0, 5.0]
  for step, gusts in [steady, steady, steady, [7.0, 12.0, 9.0, 5.0]] {
    report = cluster.run_round((edit node) => {
      node.write_f64(strongest_wind(step), gusts[node.id])
      if node.id == 0 { node.write_f64(strongest_wind(step + 1), calm) }
    })

    for conflict in report.conflicts.first_items(10) { Log.line("{conflict}") }
    wind = cluster.run_on(0, (edit node) => node.read_f64(strongest_wind(step)))
    Console.print("{wind}")  // 30, 30, 30 and then 12
  }
}
```

For the least value, use `:min` and plus infinity. The nodes can also read a step's extreme during the next step, but node 0 has to read it before it resets it.

## Scanning a large grid
A node keeps the pages that it fetches. To scan more than it has room for, release each row when you're done with it.

```stet
import local/dsm { Cluster }

const side = 1024
const row_size = 8 * side

fn main() {
  var cluster = Cluster.new(node_count: 4, size: side * row_size)
  _ = cluster.run_round((edit node) => {
    for y in node.id..side by 4 { node.write_f64s(y * row_size, [0.5; side]) }
  })

  cluster.run_on(0, (edit node) => {
    var row = [0.0; side], total = 0.0, given_back = 0
    for y in 0..side {
      node.read_f64s(y * row_size, edit row)
      for rain in row { total += rain }
      given_back += node.release(y * row_size, row_size)
    }

    Console.print("{total} {given_back}")  // 524288 1536
  })
}
```

**A page that the node has changed in this round stays,** and isn't counted, since its writes aren't sent until the barrier.

A page that was given back is fetched again if the node touches it, and the round's traffic counts every fetch. So if rows share a page, releasing them one by one fetches it for each.

## Calls

| On a Cluster | What it does |
|-|-|
| `Cluster.new(node_count, size, page_size = 4096)` | Makes `size` bytes of zeros. A page's size is a power of two from 64 bytes to 1 GiB. |
| `declare(address, count, kind, rule)` | Declares a range of numbers, for good, even while nodes wait. It holds from the next barrier on, and covers the writes already made in that round. It fails with a `DeclareError` if the count is below 1, the address isn't a multiple of the number's width, the range isn't wholly in the memory, or it overlaps an earlier one. |
| `run_round(work)` | Runs `work` on every node that isn't waiting, on real threads, and then the barrier. Returns a Report. `work` can't use ports. If it fails on a node, that node keeps its writes so far and doesn't arrive, and the others wait. |
| `run_on(id, work)` | Runs `work` on one node and returns its result, with no barrier. It fails if the node is waiting. |
| `arrive(id)` | Brings one node to the barrier, where it waits. The last arrival returns the Report. |
| `home_of(address)`, `node_count()`, `size()`, `page_size()` | Describe the cluster. |

| On a Node | What it does |
|-|-|
| `id` | Is its number, from 0. |
| `read_bytes`, `read_into`, `write_bytes` | Copy any run of bytes. |
| `read_u32`, `read_u64`, `read_f32`, `read_f64`, and a `write_` for each | Copy one little-endian number, at any address. |
| `read_f64s`, `write_f64s` | Copy a row of floats, much faster than one at a time. |
| `release(address, size)` | Gives back the fetched pages that the range touches, even in part, and returns how many. It passes over pages whose home the node is, that it doesn't hold, or that it has changed in this round. It fetches nothing, and is refused as a read is. |
| `conflicts()` | Returns the last barrier's Conflicts that this node had a part in. |

Between barriers, a node sees the memory as it was at the last one, plus its own writes. An access that isn't wholly in the memory fails with `OutOfRange`.

A NaN that's written as a float, where the node already sees a NaN of that width, leaves those bytes as they are. So markers for missing data survive when a row is read and written back. Over anything else it's stored as the standard NaN, 0x7ff8000000000000 or 0x7fc00000. To store a particular marker, write it as an integer or as bytes, which are always stored exactly.

A Report has the round's `conflicts`, the `moves` of homes, and its `traffic`. **Look at the conflicts,** since each is a lost write: it gives an `address` and what each node wrote there, and the lowest-numbered node's value is kept.
- For an undeclared byte, `changes` has each `node` and its `value`, and `number` is none.
- A declared number has one conflict, at its first byte. Its `number` has the `kind`, and `number.changes` has each `node` and the exact `bits` of its whole value. The conflict's own `changes` is empty.

| On Conflicts, from a report or a node | What it does |
|-|-|
| `size`, `is_empty()` | Say how many there are, at once. |
| `first_items(count)` | Returns a list of the first few, and does no work for the rest. |
| `iter()` | Goes through them all in address order, as in `for conflict in report.conflicts.iter()`. It has an iterator's `first`, `map`, `filter` and `list`. |

None is dropped, however many there are. Conflicts that you keep stay the same after later rounds, and copies share their memory.

**Two writers of one undeclared number can blend it, with no report.** Conflicts there go by byte, and the two may change different bytes: 1.5 and -1.0, written over 1.0, leave -1.5. So declare it, or give it one writer in a round.

**Running failed work again repeats its writes,** since those that it made before it failed are kept. If a node adds 1 to a number and then fails, running the round again adds 1 a second time.

NOTES.md has the finer rules.

## What's proved
These hold for any number of nodes and any sizes. promises.stet has the barrier's promises, and proved.stet follows a write through the public calls.

A node has *changed* a byte only if it leaves it different from the last barrier. A write that leaves the old value counts for nothing in these rules, and is never reported. That includes adding to a total that's a NaN or infinite, as in `node.read_f64(rain) + 2.0`.
- **No write is lost.** After a barrier, every node sees the same memory. An undeclared byte is as it was if nobody changed it, and otherwise has the value of the lowest-numbered node that changed it. No node is left with a stale copy.
- **Conflicts are exact.** An undeclared byte is reported, once and in order, exactly when two nodes changed it to different values. Its report lists each node that changed it, and the value. `conflicts()` gives a node those in the last report that it had a part in, once and in order, and no others. For both, `size`, `is_empty`, `first_items` and `iter` give just those conflicts.
- **A declared number is settled whole, by its rule,** from just its old value and its changers' values. If it has changers, it ends with one changer's bits, unless it's a sum of several. A min or a max that's combined keeps the first value that no other beats.
- **A declared number is reported in exactly two cases.** Either its changers left different bits and weren't combined, or it's a sum that wasn't finite and several changers all left the same bits, other than a NaN. It's reported once, in address order, with its kind and each changer's bits.
- **A sum that isn't reported is added up from all of its changers,** unless they all left the same NaN, which it keeps. For integers, the total is proved to be right, apart from wrapping. For floats, it's proved that each changer's value goes into the addition, but the arithmetic is only tested.
- **`declare` is refused exactly for the four reasons above,** and then changes nothing. Otherwise it declares just that range, and changes no byte, copy or home. Two declarations are accepted in both orders or in neither, and declare the same numbers in each.
- **A home moves only to the node that changed the page most,** counted in changed bytes. It moves exactly when some node changed more than the home did, and a tie goes to the lowest-numbered. The report lists exactly those moves, and `home_of` gives the new home.
- **A diff has the changed bytes and no others,** with no mask for an unchanged block.
- **Everyone waits.** A waiting node can't run or arrive again, and the round ends exactly when the last node arrives. If `run_round` fails, there's no barrier, and just the nodes whose work succeeded have newly arrived, with their writes kept.
- **Timing doesn't matter.** Until the barrier, a node's work changes nothing that another node sees. A `run_round` that succeeds is as if each node had run alone, and then they had met.
- **Each read and write does just what it says,** for bytes, numbers and rows. A read returns what the node sees. A write stores its bytes, except for a float's NaN over a NaN, and alters no others. Either is refused exactly when it isn't wholly in the memory, and then changes nothing.
- **A release drops exactly the fetched pages that its range touches and its node hasn't changed in this round,** and returns how many. The node keeps no copy of them. It fetches nothing, and changes no byte that any node sees, no home, and nothing on another node. It's refused exactly when a read would be, and then changes nothing.
- **Reading floats and writing them back to the same place changes no byte,** whatever the memory held.
- **`Cluster.new` accepts exactly these shapes:** at least one node, a page size as above, and from 0 to 2^56 bytes in fewer than 2^32 pages.
- **A page is held in less than twice the memory's size,** or in 64 bytes, and the memory still divides into pages as was asked.

Where the proofs stop:
- What they say of the memory's contents, conflicts and homes is about a *coherent* cluster, in which no node's copy of a page is stale, the wrong size, or written past the memory's end. A new cluster is proved to be coherent, and to stay so through any sequence of `declare`, `run_on`, `arrive` and `run_round` whose work is any list of reads, writes and releases, refused or not.
- Your own `work` is covered in that each of a Node's methods is proved to keep it coherent. That work has no other way to change a Node rests on the compiler, and test/misuse.sh checks that it refuses some attempts. The claims on `run_on` and `run_round` are proved for the closures in this package, one of which makes any list of reads, writes and releases.
- They're about calls that return. Nothing proves that a call can't panic or run out of memory, and indexes and sums are checked at run time where they aren't proved.
- They take it that a parallel loop gives a plain loop's result.

## What's only tested
- The report's `traffic`, and so that a page is fetched only when it has to be, that the new home's diff isn't sent, and that declaring changes neither.
- The arithmetic in the rules for declared numbers: which of two values is less, which are NaNs or finite, and the subtraction, addition and rounding in a float sum. The claims use the same code for those, so they wouldn't catch a mistake in it.
- That the pages which a release drops take no memory afterward, and that it never counts a page whose home the node is.
- That the first homes are equal runs.
- That two numbers which are used in turn give each step's own extreme.
- Which failure a failed `run_round` returns, and that the nodes whose work failed keep their writes.
- The memory that a clash takes, that the first few conflicts are cheap, what declarations and releases cost, and `==` on Conflicts.
- Which `SetupError` or `DeclareError` a refusal gets, the messages of failures and conflicts, and the address and size in an `OutOfRange`.

Drawn programs are compared with a plain version that has no twins or diffs (tests/). They use every read and write, releases, all three ways to run, and work that fails, on up to 300 nodes and pages of up to 32 KiB, or up to 1 GiB for a small memory. Some also declare numbers as they go, of every kind and rule, and others declare some 1,500 ranges in a drawn order. The demo's model is compared with the same one in ordinary memory.

The scripts in test/ check real sizes and costs:
- large.stet runs 256 MiB, 2 MiB pages and 500 nodes on real threads. growth.sh checks that a round's work grows in step with the number of nodes, when they share a few pages.
- clash_size.sh checks the memory of clashes of many shapes. large_clash.stet checks each conflict of one over 128 MiB, and large_declared.stet does so for a declared grid. large_page.stet checks the peak on a page that's larger than the memory.
- declared_cost.sh checks the work and memory that declarations add, in several orders, and large_declaring.stet times two million of them.
- release_cost.sh checks the work of releases, and that released pages leave nothing on the heap. large_release.stet has sixteen nodes scan 256 MiB at once, large_wide_release.stet times that with wide releases, and large_changed_page.stet times releasing the rows of a changed page.

## Speed and memory
bench/ times a round on 256 MiB, with four nodes on four cores:

| Round | Time | Traffic |
|-|-:|-:|
| A step of a 4096 by 4096 grid, which takes 8 ms in ordinary memory on one core | 18 ms | 96 KiB |
| The same, with all of the memory declared `:single` | 18 ms | 96 KiB |
| Every node adding to each of a million sums | 33 ms | 47 MiB |
| Every float updated singly, in a band for each node | 45 ms | 0 |
| The same, with every node writing every page | 220 ms | 1.1 GiB |
| A million conflicting bytes, side by side | 3 ms | 6.3 MiB |
| Half a million, one in every 64 bytes | 65 ms | 115 MiB |

A node holds the pages whose home it is, a second copy of each page that it's writing, and each page that it has fetched, until that page changes or the node releases it. Sixteen nodes that each scan a 256 MiB grid take 4.3 GiB, or 300 MiB if they release each row.

A release goes through the pages in its range or those that the node has fetched, whichever are fewer. So releasing the whole memory is a cheap way to give everything back. To tell whether a written page has changes, a release looks outward from the last one that it found there. So filling a large page's rows and releasing each takes about as long as just filling them, and so does putting the old rows back. But if the node has undone that change and has no other near it, a release may compare the whole page.

A page that nobody touches takes only its entries in the tables, which are 32 bytes, and 8 more for each node. `Cluster.new` makes those tables at once, so an allowed shape whose tables don't fit stops the program for lack of memory.

A page that's larger than the memory costs only what the smallest page that holds the memory would. `page_size()` still gives the size that was asked for, and traffic counts that whole size for each fetch.

At a barrier, every node looks up every changed page. When each node changes a page of its own, a round takes under 1 ms on 1,024 nodes, and 50 ms on 16,384.

A declaration takes at most about 50 bytes on average, whatever its count, and a barrier only looks up those on pages that several nodes changed. They can be made in any order: two million take 0.1 s in address order, 0.25 s one field at a time, and 2 s shuffled.

Conflicts are kept packed, by blocks of 64 bytes, and each is unpacked as you reach it. A block that has any takes about 100 bytes, 32 more for each node with a part in them, and one for each value, or 64 for each node if the block has a declared number. When four nodes all write a whole grid of floats:

| Grid | Peak if they agree | Peak if they clash | Conflicts | The round | Going through them |
|-|-:|-:|-:|-:|-:|
| 32 MiB | 280 MiB | 525 MiB | 26 million | 0.2 s | 0.35 s |
| 128 MiB | 1.1 GiB | 2.0 GiB | 105 million | 0.9 s | 1.4 s |
| 128 MiB, declared `:single` | 1.1 GiB | 2.1 GiB | 17 million | 0.8 s | 0.35 s |

Going through them, from the report or on each node, adds nothing to the peak. But `iter().list()` unpacks them all at once, at about 130 bytes each, and so does printing a whole Conflicts.
