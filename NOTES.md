# Notes

## Open questions about the spec
1. **Which value does a conflicting byte keep?** The spec only asks for a report. The byte takes the value of the lowest-numbered node that changed it, so that the result doesn't depend on the page's home or on who arrived first. The rest of the round takes effect as usual.
2. **Who "changed it most" in a tie?** Changes are counted in bytes that differ from the twin. A home that ties for the most keeps the page. Otherwise it goes to the lowest-numbered of the nodes that tie.
3. **Do changes go to the old home or the new one?** To the new one. The home moves first, because the main writer already holds the page and the largest set of changes, so neither has to be sent.
4. **Should conflicts be found by number and not by byte?** They're found by byte, as the spec says. So if two nodes write the same eight-byte number and happen to change different bytes of it, the result is a blend of the two and nothing is reported.

## Rules that must always hold
1. **No write is lost.** After a barrier, every node sees all earlier writes to distinct bytes, even where several nodes wrote the same page.
2. **No clash is hidden, and none is made up.** A byte is reported, by its address, exactly when nodes changed it to different values in the same round.
3. **A page's home moves only to the node that changed it most in that round.**
4. **Only changed bytes are sent at a barrier,** with the masks that say where they go.
5. **Everyone waits.** No node gets past a barrier until all have reached it.
6. **The answer doesn't depend on timing.** Between barriers a node sees the memory as it was at the last barrier, plus its own writes, in whatever order the nodes run.
7. **A refused read or write changes nothing.**

## Other rules
- Writing the value that a byte had at the last barrier isn't a change. It isn't sent, can't conflict, and doesn't count toward moving the home.
- The pages' first homes divide the address space into equal runs, in the order of the nodes.
- A barrier's report goes to the caller that ended the round. Each node in a conflict can also ask for its own, until the next barrier.
- Writing a float stores every NaN as the same one. To keep a NaN's payload, write its bits as an integer.
