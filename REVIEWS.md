# Reviews

## 2027-01-08, at 94bcbf4
One bug, which is a slowdown on very large pages. I found no wrong answer, lost write or panic.

### What I tried
All of it ran in built programs that import the package, on four cores.
- 10,000 random programs, with 155,000 barriers, against a separate model in Python. They had 1 to 130 nodes, pages of 64 to 4,096 bytes, empty memories and part pages. They used the reads and writes, releases, declarations, refusals, failing work, NaN markers, infinities and -0.0. Every value, conflict, move, release count and traffic figure agreed.
- The ticket's scan, on pages of 64 bytes to 2 MiB. On 4 KiB pages it peaks at 296 MiB. Released memory can be used again, by another node or by the caller, whichever thread releases it.
- Two rounds in which four nodes clash over 128 MiB, declared and not, on pages of 64 bytes to 128 MiB. The highest peak was 2.9 GiB.

### Bugs
**1. Releasing rows of a large page that the node has changed can take minutes, though nothing is given back or fetched.** Four nodes each fill their own band of a 1 GiB grid, on the largest page that's allowed, and release each row:

```stet
const rows = 32_768
const row_size = 32_768

var cluster = Cluster.new(4, rows * row_size, page_size: 1 << 30)
_ = cluster.run_round((edit node) => {
  for y in rows / 4 * node.id..rows / 4 * (node.id + 1) {
    node.write_f64s(y * row_size, [1.5; 4096])
    _ = node.release(y * row_size, row_size)
  }
})
```

It should take about the 5.5 s that it takes without the releases. Each touches one page and returns 0, the traffic is the same three fetches, and README.md gives a release's cost as a lookup for each page. It took **696 s**.

A 256 MiB grid on one page took 44 s, against about 1 s. When one of two nodes filled 256 MiB from the last row to the first, on pages of 128 MiB, it took 25 s, against 0.1 s. On pages of 2 MiB that took just 0.35 s, so it takes unusually large pages to matter.

### For the owner to decide
Each of these follows the rules as they're written, but could hurt a user.
1. **Rain that's added to a missing total is lost with no report.** A `:sum` holds the marker, or infinity. Node 1 writes `read_f64(0) + 2.0`, as README.md advises, and node 2 writes 3.0. The total is 3.0, with no conflict, since node 1 changed no byte and so isn't a changer. Likewise, a missing `:max` stays missing when every node writes `max(read_f64(0), gust)`.
2. **A sum can go missing with no report.** Over 1.0, two nodes write infinity and -infinity. It becomes NaN, with no conflict, as NOTES.md says.
3. **A scan that changes what it reads can't give those pages back** (the open question in NOTES.md). In the ticket's scan, let each node also change one cell in each row. That's 1.8 MB of diffs, but the peak is 1.4 GiB with the releases, against 296 MiB for only reading.
4. **Declaring a grid one field at a time takes minutes.** Each cell of a 1024 by 1024 grid has a `:sum` and a `:max`, side by side. Declaring all the sums and then all the maxima took 345 s. In address order, as README.md advises, it took 0.12 s.
5. **Releasing a wide range costs time even where nothing is held,** as README.md says. If the ticket's scan releases the whole grid after each row, it takes 1.5 s on pages of 4 KiB, but 83 s on pages of 64 bytes, where releasing just the row takes 2 s.
