# dsm

This Stet package gives several simulated machines, called *nodes*, one shared memory. It's for people who have a grid model that was written for one big memory, such as a monsoon forecast, and want to divide it among a cluster of small machines. The nodes all run inside your program, which is told how much they sent each other, and where their writes conflicted.

Start with the example below, and read [Warnings](#warnings) and [Limits](#limits) before you rely on a model's answers.

## Stepping a grid
Make a program with `stet new . tool empty`, and add the package to it with `stet add DIR local/dsm`, where DIR is this folder. Save this as src/main.stet, and run it with `stet run src/main.stet`. Four nodes each work out two rows of a grid, in which the wind carries half of each row's rain to the next.

```stet
import local/dsm { Cluster, Node }

const side = 8
const row_size = 8 * side  // A float takes 8 bytes.
const node_count = 4
const step_count = 4

// The memory holds two grids. Each step reads one, and writes the other.
fn row_address(step: Int, y: Int) -> Int { (step % 2 * side + y) * row_size }

fn step_own_rows(edit node: Node, step: Int) {
  var row = [0.0; side], upwind = [0.0; side]
  for y in side * node.id / node_count..side * (node.id + 1) / node_count {
    node.read_f64s(row_address(step, y), edit row)
    node.read_f64s(row_address(step, (y + side - 1) % side), edit upwind)
    for x in 0..side { row[x] = (row[x] + upwind[x]) / 2.0 }
    node.write_f64s(row_address(step + 1, y), row)
  }
}

fn main() {
  var cluster = Cluster.new(node_count, size: 2 * side * row_size)

  // The memory starts as zeros, and one node puts rain in the first row.
  _ = cluster.run_round((edit node) => {
    if node.id == 0 { node.write_f64s(row_address(0, 0), [16.0; side]) }
  })

  for step in 0..step_count {
    report = cluster.run_round((edit node) => step_own_rows(edit node, step))
    for conflict in report.conflicts.first_items(10) { Log.line("{conflict}") }
  }

  // Any node can now read the whole grid. This prints 1, 4, 6, 4, 1, 0, 0 and 0.
  cluster.run_on(0, (edit node) => {
    for y in 0..side { Console.print("{node.read_f64(row_address(step_count, y))}") }
  })
}
```

demo/ runs a larger model, and draws it: `stet build demo/main.stet -o tmp/demo && tmp/demo`.

## How it works
The nodes work in *rounds*. Each round ends at a *barrier*, where every node waits until all have arrived. Until then, a node sees the memory as it was at the last barrier, plus its own writes. Afterward, it sees everyone's.

The memory is divided into *pages*, and each page is kept by one node, its *home*. Any other node *fetches* a copy when it first touches the page. A node that writes a page keeps an untouched *twin* of it, and has *changed* just the bytes that it leaves different from that twin. At the barrier, the page's home first moves to the node that changed it most, so neither the page nor that node's changes are sent. Each other writer then sends the home a *diff*, which has only its changed bytes.

If nodes changed the same byte to different values, that's a *conflict*. The lowest-numbered node's value is kept, the barrier reports it, and the rest of the round takes effect as usual.

## Warnings
- **Look at each round's conflicts,** since each is a lost write.
- **Two writers of one undeclared number can blend it, with no report.** Conflicts there go by byte, so 1.5 and -1.0, written over 1.0, leave -1.5. [Declare it](#totals-and-extremes), or give it one writer in a round.
- **A write that leaves the old value counts for nothing.** It isn't sent, can't conflict, and doesn't move a home.
- **Running failed work again repeats its writes,** since those that it made before it failed are kept.

Totals and extremes have their own:
- **Update one from the value that the node reads.** A node's part of a sum is what it left minus the old value. The old value takes no part in a min or a max, so a node that just writes its own gust can lower the record.
- **Reset a sum from just one node, in a round when no other changes it.** Two nodes that both write 0.0 over 40.0 leave -40.0.
- **An extreme needs a starting value:** minus infinity for a max, and plus infinity for a min. Without one, the lowest of pressures from 990 to 993 is 0.0.
- **One number can't give each round's own extreme.** If four nodes write 30.0, 12.0, 9.0 and 5.0 to a max in every round, it reads 30, 12, 30, 12, with no conflict. Use [two numbers in turn](#each-steps-own-extreme).

So does missing data:
- **Only a NaN marks missing data.** A marker such as -9999.0 is an ordinary value. If a sum holds that, and two nodes write 2.0 and 3.0, it becomes 10004.0, with no conflict.
- **What's added to a NaN or an infinity is lost with no report,** since it changes no byte.
- **Write a particular NaN as an integer or as bytes.** As a float, it's stored as the standard NaN, 0x7ff8000000000000 or 0x7fc00000. But where the node already sees a NaN of that width, the write fetches the page as usual and leaves those bytes alone, so markers survive when a row is read and written back.

## Limits
- A cluster has at least one node, and from 0 to 2^56 bytes in fewer than 2^32 pages. A page's size is a power of two from 64 bytes to 1 GiB.
- `Cluster.new` makes its tables at once. Each page takes 32 bytes in them, plus 8 for each node. If they don't fit, the program stops for lack of memory.
- A node holds the pages whose home it is, a second copy of each page that it's writing, and each page that it has fetched, until that changes or the node [releases it](#scanning-a-large-grid). Sixteen nodes that each scan 256 MiB take 4.3 GiB, or 300 MiB if they release each row.
- A node can't give back a page that it has changed in this round.
- No conflict is ever dropped. Four nodes that all write a 128 MiB grid peak at 1.1 GiB if they agree, and about 2 GiB with 105 million conflicts. Going through those adds nothing, but `iter().list()` takes about 130 bytes for each, and so does printing a whole Conflicts.
- At a barrier, every node looks up every changed page. When each node changes a page of its own, a round takes under 1 ms on 1,024 nodes, and 50 ms on 16,384.

## Totals and extremes
Declare the numbers that several nodes write, and say how their values combine.

```stet
import local/dsm { Cluster }

const rain = 0
const strongest_wind = 8

fn main() {
  var cluster = Cluster.new(node_count: 4, size: 1 << 20)
  cluster.declare(rain, count: 1, kind: :f64, rule: :sum)
  cluster.declare(strongest_wind, count: 1, kind: :f64, rule: :max)

  // An extreme needs a starting value that any real one beats.
  _ = cluster.run_round((edit node) => {
    if node.id == 0 { node.write_f64(strongest_wind, -F64.infinity()) }
  })

  for gusts in [[12.0, 25.5, 9.0, 18.0], [20.0, 7.5, 11.0, 16.0]] {
    report = cluster.run_round((edit node) => {
      node.write_f64(rain, node.read_f64(rain) + 5.0)
      node.write_f64(strongest_wind, max(node.read_f64(strongest_wind), gusts[node.id]))
    })

    for conflict in report.conflicts.first_items(10) { Log.line("{conflict}") }
  }

  cluster.run_on(0, (edit node) => {
    Console.print("{node.read_f64(rain)} {node.read_f64(strongest_wind)}")  // 40 25.5
  })

  // One node resets the total, in a round of its own.
  _ = cluster.run_round((edit node) => {
    if node.id == 0 { node.write_f64(rain, 0.0) }
  })
}
```

A number's kind is `:u32`, `:u64`, `:f32` or `:f64`. Its *changers* are the nodes that changed any of its bytes. With none it stays, and with one it takes exactly that node's bits. With several, its rule decides:

| Rule | What the number becomes |
|-|-|
| `:single` | The lowest-numbered changer's whole value. It's a conflict unless all left the same bits. |
| `:sum` | That changer's value, plus each other's value minus the old one, in node order. Equal values each count. Integers wrap, and floats round to their own width at each step. |
| `:min`, `:max` | The least or greatest of the changers' values. |

Combining is no conflict, but missing data can't be combined. If a changer left a NaN, or a sum's old value isn't finite, the number is settled and reported as under `:single`. Such a sum keeps only one changer's part, so several changers are a conflict even if they all left the same bits, unless those bits are a NaN.

Reads and writes work on declared memory as on any other, and homes and traffic still go by the bytes that each node changed.

## Each step's own extreme
Use two numbers in turn. In each step, every node writes its value to one, and one node puts the starting value back in the other. That takes no extra barrier.

```stet
import local/dsm { Cluster }

const calm = -F64.infinity()

// The address of a step's strongest wind.
fn strongest_wind(step: Int) -> Int { 8 * (step % 2) }

fn main() {
  var cluster = Cluster.new(node_count: 4, size: 1 << 20)
  cluster.declare(0, count: 2, kind: :f64, rule: :max)
  _ = cluster.run_round((edit node) => {
    if node.id == 0 { node.write_f64s(0, [calm; 2]) }
  })

  steady = [30.0, 12.0, 9.0, 5.0]
  for step, gusts in [steady, steady, steady, [7.0, 12.0, 9.0, 5.0]] {
    report = cluster.run_round((edit node) => {
      node.write_f64(strongest_wind(step), gusts[node.id])
      if node.id == 0 { node.write_f64(strongest_wind(step + 1), calm) }
    })

    for conflict in report.conflicts.first_items(10) { Log.line("{conflict}") }
    wind = cluster.run_on(0, (edit node) => node.read_f64(strongest_wind(step)))
    Console.print("{wind}")  // 30, 30, 30 and then 12
  }
}
```

For the least value, use `:min` and plus infinity. The nodes can also read a step's extreme during the next step, but node 0 has to read it before it resets it.

## Scanning a large grid
To scan more than a node has room for, release each row when you're done with it.

```stet
import local/dsm { Cluster }

const side = 1024
const row_size = 8 * side

fn main() {
  var cluster = Cluster.new(node_count: 4, size: side * row_size)
  _ = cluster.run_round((edit node) => {
    for y in node.id..side by 4 { node.write_f64s(y * row_size, [0.5; side]) }
  })

  cluster.run_on(0, (edit node) => {
    var row = [0.0; side], total = 0.0, given_back = 0
    for y in 0..side {
      node.read_f64s(y * row_size, edit row)
      for rain in row { total += rain }
      given_back += node.release(y * row_size, row_size)
    }

    Console.print("{total} {given_back}")  // 524288 1536
  })
}
```

A page that was given back is fetched again if the node touches it, and the round's traffic counts every fetch. So if rows share a page, releasing them one by one fetches it for each.

A release goes through the pages in its range or those that the node has fetched, whichever are fewer, so releasing the whole memory is cheap. Releasing each row of a page adds little to filling the rows or putting the old ones back, going up or down, however large the page is. But if a node undoes a change and has no other near it, a release may compare the whole page.

## Calls

| On a Cluster | What it does |
|-|-|
| `Cluster.new(node_count, size, page_size = 4096)` | Makes `size` bytes of zeros, or fails with a `SetupError`. |
| `declare(address, count, kind, rule)` | Declares a range of numbers, for good, even while nodes wait. It holds from the next barrier on, and covers the writes already made in that round. It fails with a `DeclareError` if the count is below 1, the address isn't a multiple of the number's width, the range isn't wholly in the memory, or it overlaps an earlier one. |
| `run_round(work)` | Runs `work` on every node that isn't waiting, on real threads, and then the barrier. Returns a Report. `work` can't use ports. If it fails on a node, that node keeps its writes so far and doesn't arrive, and the others wait. |
| `run_on(id, work)` | Runs `work` on one node and returns its result, with no barrier. It fails if the node is waiting. |
| `arrive(id)` | Brings one node to the barrier, where it waits. The last arrival returns the Report. |
| `home_of(address)`, `node_count()`, `size()`, `page_size()` | Describe the cluster. |

| On a Node | What it does |
|-|-|
| `id` | Is its number, from 0. |
| `read_bytes`, `read_into`, `write_bytes` | Copy any run of bytes. |
| `read_u32`, `read_u64`, `read_f32`, `read_f64`, and a `write_` for each | Copy one little-endian integer or float, at any address. |
| `read_f64s`, `write_f64s` | Copy a row of floats, much faster than one at a time. |
| `release(address, size)` | Gives back the fetched pages that the range touches, even in part, and returns how many. It passes over pages whose home the node is, that it doesn't hold, or that it has changed in this round. A page that's written but not changed is given back. |
| `conflicts()` | Returns the last barrier's Conflicts that this node had a part in. |

A read, write or release that isn't wholly in the memory fails with `OutOfRange`.

A Report has the round's `conflicts`, the `moves` of homes, and its `traffic`. Each conflict has an `address`, and says what each node wrote there:
- For an undeclared byte, `changes` has each `node` and its `value`, and `number` is none.
- A declared number has one conflict, at its first byte. Its `number` has the `kind`, and `number.changes` has each `node` and the exact `bits` of its whole value. The conflict's own `changes` is empty.

| On Conflicts, from a report or a node | What it does |
|-|-|
| `size`, `is_empty()` | Say how many there are, at once. |
| `first_items(count)` | Returns a list of the first few, and does no work for the rest. |
| `iter()` | Goes through them all in address order. It has an iterator's `first`, `map`, `filter` and `list`. |

Conflicts that you keep stay the same after later rounds, and copies share their memory.

## What's proved
These hold for any number of nodes and any sizes. promises.stet has the barrier's promises, barrier_rule.stet has its exact rule, and proved.stet follows a write through the public calls.
- **No write is lost.** After a barrier, every node sees the same memory. An undeclared byte is as it was if nobody changed it, and otherwise has the value of the lowest-numbered node that changed it.
- **Conflicts are exact.** A byte or a declared number is reported in just the cases given above, once and in address order, with what each of its changers left. A node's `conflicts()` has just those that it had a part in.
- **A declared number is settled whole, by its rule.** A sum that isn't reported is added up from all of its changers, unless they all left the same NaN. For integers, the total is right, apart from wrapping. For floats, the arithmetic is only tested.
- **A home moves only to the node that changed the most bytes of its page.** It moves exactly when some node changed more than the home did, and a tie among those goes to the lowest-numbered. The report lists exactly those moves.
- **A diff has the changed bytes and no others.**
- **Everyone waits.** A waiting node can't run or arrive again, and the round ends exactly when the last node arrives. If `run_round` fails, there's no barrier.
- **Timing doesn't matter.** Until the barrier, a node's work changes nothing that another node sees.
- **Each read and write does just what it says.** Reading floats and writing them back to the same place changes no byte.
- **A release drops exactly the fetched pages that its range touches and its node hasn't changed.** It fetches nothing, and changes no byte that any node sees, no home, and nothing on another node.
- **`declare` declares just its range,** and the order of two declarations makes no difference to the numbers that they declare together.
- **`Cluster.new`, `declare`, reads, writes and releases are refused for just the reasons given above,** and then change nothing.
- **A page is held in less than twice the memory's size,** or in 64 bytes.

The proofs stop in four places:
- They're about a *coherent* cluster, in which no node's copy of a page is stale, the wrong size, or written past the memory's end. A new cluster is proved to be coherent, and to stay so through any sequence of calls whose work is a list of reads, writes and releases.
- The claims on `run_on` and `run_round` are proved for the closures in this package. Your own `work` is covered in that each of a Node's methods keeps it coherent, and the compiler allows no other way to change a Node.
- They're about calls that return. Nothing proves that a call can't panic or run out of memory.
- They take it that a parallel loop gives a plain loop's result.

## What's only tested
- The report's `traffic` is only tested, and so is that a page is fetched only when it has to be, that the new home's diff isn't sent, and that declaring changes neither.
- So is the arithmetic on declared numbers: which of two values is less, which are NaNs or finite, and how a float sum adds and rounds. The claims use the same code for those, so they wouldn't catch a mistake in it.
- Every limit on time and memory rests on tests or measurements, including that a released page takes no memory.
- Only tests check which failure a refusal or a failed `run_round` gives, what the messages say, and that a node whose work failed keeps its writes.
- The same goes for the pages' first homes, `==` on Conflicts, using two numbers in turn, and that a release never counts a page whose home the node is.

tests/against_plain.tests compares random programs, which use every call on up to 300 nodes, with a plain version that has no twins or diffs. The scripts in test/ run this page's examples, and check real sizes and costs. Run everything with `stet prove` and `stet test --scripts`.

## Speed
bench/ times a round on 256 MiB, with four nodes on four cores:

| Round | Time | Traffic |
|-|-:|-:|
| A step of a 4096 by 4096 grid, which takes 8 ms in ordinary memory on one core | 18 ms | 96 KiB |
| The same, with all of the memory declared `:single` | 18 ms | 96 KiB |
| Every node adding to each of a million sums | 33 ms | 47 MiB |
| Every float updated singly, in a band for each node | 45 ms | 0 |
| The same, with every node writing every page | 220 ms | 1.1 GiB |
| A million conflicting bytes, side by side | 3 ms | 6.3 MiB |
| Half a million, one in every 64 bytes | 65 ms | 115 MiB |

A declaration takes about 50 bytes, whatever its count, and a barrier only looks up those on pages that several nodes changed. Two million take 0.1 s in address order, and a few seconds at most in any other.

A page that's larger than the memory costs only what the smallest page that holds the memory would. `page_size()` still gives the size that was asked for, and traffic counts that whole size for each fetch.
