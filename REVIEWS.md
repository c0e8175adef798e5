# Reviews

## 2027-01-08, at 94bcbf4
One bug, which is a slowdown on very large pages. I found no wrong answer, lost write or panic.

### What I tried
All of it ran in built programs that import the package, on four cores.
- 10,000 random programs, with 155,000 barriers, against a separate model in Python. They had 1 to 130 nodes, pages of 64 to 4,096 bytes, empty memories and part pages. They used the reads and writes, releases, declarations, refusals, failing work, NaN markers, infinities and -0.0. Every value, conflict, move, release count and traffic figure agreed.
- The ticket's scan, on pages of 64 bytes to 2 MiB. On 4 KiB pages it peaks at 296 MiB. Released memory can be used again, by another node or by the caller, whichever thread releases it.
- Two rounds in which four nodes clash over 128 MiB, declared and not, on pages of 64 bytes to 128 MiB. The highest peak was 2.9 GiB.

### Bugs
**1. Releasing rows of a large page that the node has changed can take minutes, though nothing is given back or fetched.** Four nodes each fill their own band of a 1 GiB grid, on the largest page that's allowed, and release each row:

```stet
const rows = 32_768
const row_size = 32_768

var cluster = Cluster.new(4, rows * row_size, page_size: 1 << 30)
_ = cluster.run_round((edit node) => {
  for y in rows / 4 * node.id..rows / 4 * (node.id + 1) {
    node.write_f64s(y * row_size, [1.5; 4096])
    _ = node.release(y * row_size, row_size)
  }
})
```

It should take about the 5.5 s that it takes without the releases. Each touches one page and returns 0, the traffic is the same three fetches, and README.md gives a release's cost as a lookup for each page. It took **696 s**.

A 256 MiB grid on one page took 44 s, against about 1 s. When one of two nodes filled 256 MiB from the last row to the first, on pages of 128 MiB, it took 25 s, against 0.1 s. On pages of 2 MiB that took just 0.35 s, so it takes unusually large pages to matter.

### For the owner to decide
Each of these follows the rules as they're written, but could hurt a user.
1. **Rain that's added to a missing total is lost with no report.** A `:sum` holds the marker, or infinity. Node 1 writes `read_f64(0) + 2.0`, as README.md advises, and node 2 writes 3.0. The total is 3.0, with no conflict, since node 1 changed no byte and so isn't a changer. Likewise, a missing `:max` stays missing when every node writes `max(read_f64(0), gust)`.
2. **A sum can go missing with no report.** Over 1.0, two nodes write infinity and -infinity. It becomes NaN, with no conflict, as NOTES.md says.
3. **A scan that changes what it reads can't give those pages back** (the open question in NOTES.md). In the ticket's scan, let each node also change one cell in each row. That's 1.8 MB of diffs, but the peak is 1.4 GiB with the releases, against 296 MiB for only reading.
4. **Declaring a grid one field at a time takes minutes.** Each cell of a 1024 by 1024 grid has a `:sum` and a `:max`, side by side. Declaring all the sums and then all the maxima took 345 s. In address order, as README.md advises, it took 0.12 s.
5. **Releasing a wide range costs time even where nothing is held,** as README.md says. If the ticket's scan releases the whole grid after each row, it takes 1.5 s on pages of 4 KiB, but 83 s on pages of 64 bytes, where releasing just the row takes 2 s.

## 2027-01-08, a second review, at 292cb84
I found no new bug. The code hasn't changed since the review above, so its bug is still open.

### What I tried
I looked where that review didn't, with programs that import the package.
- 2,000 random programs on 2 to 700 nodes, with declarations, NaNs that come from arithmetic, and hundreds of nodes writing the same few bytes. Each left the same memory and conflicts on three page sizes, and whether its nodes ran together or in a shuffled order. The results were also the same on one core, without AVX-512, in a development build and in JavaScript. `==` on Conflicts agreed with comparing their lists.
- Copying a cluster while a node waits, running on, and going back to the copy. Sixteen clusters at once, on threads, in isolated tasks and inside another cluster's work. Rounds in a canceled task, and after an isolated round's work had panicked.
- Long runs: a million rounds of a sum, 100,000 kept reports, and up to 100,000 rounds that move homes, clash and release. The totals were right, and in those last runs the peak grew by about 5% at most after the first quarter.
- Sums and conflicts around addresses 2^31, 2^32 and 2^33, and at the end of 16 TiB. A sum over 70,000 nodes. A clash of 16,384 nodes, each of which then went through its conflicts, which took 0.2 s at most.
- Eight rounds in which four nodes clash on every byte of 128 MiB, while the caller keeps the last report. On pages of 64 bytes to 2 MiB, declared or not, the highest peak was 3.8 GiB.
- The messages of conflicts between tiny, huge and neighboring floats, and five more ways to get at the package's private state. The compiler refused each of the five.

### For the owner to decide
The first four follow the rules as they're written, but could hurt a user.
1. **A round's maximum leaves out a node whose value hasn't changed.** In every round, four nodes write 30.0, 12.0, 9.0 and 5.0 to a `:max`, to find that step's strongest wind. It reads 30, 12, 30, 12, with no conflict, since a node that writes the old value isn't a changer. README.md's advice, to update from the value that's read, only suits a record that never falls. It doesn't say how to get one round's extreme.
2. **A finite marker for missing data goes into a sum with no report.** A `:sum` holds -9999.0, and two nodes write 2.0 and 3.0. It becomes 10004.0. Over netCDF's fill value, 9.969209968386869e36, it becomes the negative of that, and both parts are rounded away.
3. **A `:min` that's used like README.md's maximum stays at zero.** On a new cluster, nodes write `min(read_f64(0), pressure)` for pressures of 990 to 993, and it's 0.0. README.md doesn't say to give an extreme a starting value.
4. **Different NaN markers can lose their difference.** Reading 0x7ff00000000007a2 as a float and writing it over a zero elsewhere, as a model with two grids does, stores 0x7ff8000000000000. A conflict between those two reads "node 0 wrote NaN, node 1 wrote NaN", though its `bits` are kept.
5. **A page that's larger than the memory costs its whole size,** which README.md doesn't say. Four nodes that update a total and a maximum in 1 MiB, on a 1 GiB page, peak at 10.1 GiB and take 4.6 s a round. Their clash over 128 MiB peaks at 6.1 GiB on a 512 MiB page, and 10.6 GiB on a 1 GiB page. NOTES.md promises under 4 GiB and names no page size, so that line says too much. I didn't count it as a bug, since its ticket asked that for pages of 4 KiB, and the limit held on a page twice the memory's size.
