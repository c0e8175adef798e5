# Notes

## Open questions about the spec
1. **Which value does a conflicting byte keep?** The spec only asks for a report. The byte takes the value of the lowest-numbered node that changed it, so that the result doesn't depend on the page's home or on who arrived first. The rest of the round takes effect as usual.
2. **Who "changed it most" in a tie?** Changes are counted in bytes that differ from the twin. A home that ties for the most keeps the page. Otherwise it goes to the lowest-numbered of the nodes that tie.
3. **Do changes go to the old home or the new one?** To the new one. The home moves first, because the main writer already holds the page and the largest set of changes, so neither has to be sent.
4. **Should conflicts be found by number and not by byte?** They're found by byte, as the spec says. So if two nodes write the same eight-byte number and happen to change different bytes of it, the result is a blend of the two and nothing is reported: 1.5 and -1.0, written over 1.0, leave -1.5. Reporting that would mean telling the cluster how wide its numbers are.
5. **Should writing back a NaN count as a change?** Stet's floats have just one NaN, so a node that reads any other, such as a marker for missing data, and writes it back has changed those bytes. That can conflict with another node's write, and win. To keep a NaN's bits, write them as an integer. The alternative is that a NaN written over a NaN changes nothing, which adds a test to each write of a float.
6. **Should work that fails be undone?** Its writes are kept. So if a node adds 1 to a number and then fails, running the round again adds 1 a second time. Undoing them would take another copy of each page that the node had already written in that round.
7. **Should a report list every conflict, however many there are?** It does, at about 200 bytes for each byte on which four nodes clash. So a model whose nodes all write a whole 128 MiB grid by mistake needs up to 25 GiB to be told so, and otherwise runs out of memory. The alternatives are to report runs of bytes, or the first so many and a count, and either changes the Report.

## Rules that must always hold
1. **No write is lost.** After a barrier, every node sees all earlier writes to distinct bytes, even where several nodes wrote the same page.
2. **No clash is hidden, and none is made up.** A byte is reported, by its address, exactly when nodes changed it to different values in the same round.
3. **A page's home moves only to the node that changed it most in that round.**
4. **Only changed bytes are sent at a barrier,** with the masks that say where they go.
5. **Everyone waits.** No node gets past a barrier until all have reached it.
6. **The answer doesn't depend on timing.** Between barriers a node sees the memory as it was at the last barrier, plus its own writes, in whatever order the nodes run.
7. **A refused read or write changes nothing.**

## Other rules
- Writing the value that a byte had at the last barrier isn't a change. It isn't sent, can't conflict, and doesn't count toward moving the home.
- The pages' first homes divide the address space into equal runs, in the order of the nodes.
- A barrier's report goes to the caller that ended the round. Each node in a conflict can also ask for its own, until the next barrier.
