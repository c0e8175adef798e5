# Notes

## Open questions about the spec
None.

## Rules that must always hold
1. **No write is lost.** After a barrier, every node sees all earlier writes to distinct undeclared bytes, even where several nodes wrote the same page.
2. **No conflict is hidden, and none is made up.** However many there are, each is reported once, in address order, with what each node wrote. An undeclared byte is reported exactly when nodes changed it to different values in the same round. A declared number is reported, at its first byte, exactly when its changers left different bits and weren't combined, or it's a sum whose old value isn't finite and its several changers all left the same bits, which aren't a NaN.
3. **A page's home moves only to the node that changed it most in that round.**
4. **Only changed bytes are sent at a barrier,** with the masks that say where they go.
5. **Everyone waits.** No node gets past a barrier until all have reached it.
6. **No answer depends on the order** in which the nodes run or arrive, or in which separate ranges were declared. Between barriers a node sees the memory as it was at the last barrier, plus its own writes.
7. **A refused read, write, release or declaration changes nothing.**
8. **Reading floats and writing them back to the same place changes no byte,** whatever the memory held.
9. **A declared number is settled whole, by its rule,** whatever the homes or the page size. No changer's part is left out unless a conflict is reported. Changers that all leave the same NaN in a sum have no part to lose: they agree that it's missing.
10. **Declaring changes nothing outside its range.** Nor does it change a round's homes, fetches or traffic, even where a sum cancels out.
11. **A release gives back exactly the fetched pages in its range that the node hasn't changed in this round,** and counts just those. They take no memory there until the node touches them again. It loses no write, and changes nothing on any other node.

## Other rules
These are the ones that neither SPEC.md nor README.md gives.
- The pages' first homes divide the address space into equal runs, in the order of the nodes.
- A declaration is checked for its count, its alignment, its range and an overlap, in that order. An overlap names the lowest declaration that's in the way.
- A NaN that results from a float sum, as when infinities cancel, is the standard one, and is no conflict.
- A tie for a min or a max, as between 0.0 and -0.0, goes to the lowest-numbered changer.
- Four nodes that conflict over a whole 128 MiB grid peak under 4 GiB, on pages of any size, whether or not it's declared, and also while the caller and each node go through their conflicts.
- A declaration may take up to 72 bytes, in whatever order they're made.
