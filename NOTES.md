# Notes

## Open questions about the spec
None.

## Rules that must always hold
1. **No write is lost.** After a barrier, every node sees all earlier writes to distinct undeclared bytes, even where several nodes wrote the same page.
2. **No clash is hidden, and none is made up.** An undeclared byte is reported, by its address, exactly when nodes changed it to different values in the same round. A declared number is reported, at its first byte, exactly when its changers left different bits and weren't combined, or it's a sum whose old value isn't finite and its several changers all left the same bits, which aren't a NaN.
3. **A page's home moves only to the node that changed it most in that round.**
4. **Only changed bytes are sent at a barrier,** with the masks that say where they go.
5. **Everyone waits.** No node gets past a barrier until all have reached it.
6. **The answer doesn't depend on timing.** Between barriers a node sees the memory as it was at the last barrier, plus its own writes, in whatever order the nodes run.
7. **A refused read, write, release or declaration changes nothing.**
8. **Reading floats and writing them back to the same place changes no byte,** whatever the memory held.
9. **A report has no cap.** However large a clash is, every conflicting byte or number is reported, once and in order, with what each node wrote, and nothing else is.
10. **A declared number is settled whole, by its rule,** whatever the homes, the page size or the order of arrival. No changer's part is left out unless a conflict is reported. Changers that all leave the same NaN in a sum have no part to lose: they agree that it's missing.
11. **Declaring changes nothing outside its range.** Nor does it change a round's homes, fetches or traffic, even where a sum cancels out.
12. **A page that a node gave back takes no memory there** until the node touches it again.
13. **One node's release changes nothing on any other node.**
14. **A release gives back exactly the fetched pages in its range that the node hasn't changed, and loses no write.** A fetched page that the node has changed in this round stays, and isn't counted.
15. **The order in which separate ranges were declared makes no difference to any answer.**

## Other rules
- A conflicting byte takes the value of the lowest-numbered node that changed it, whichever node is the home or arrived first. The rest of the round takes effect as usual.
- In undeclared memory, conflicts go by byte. Nodes that change different bytes of one undeclared number don't conflict.
- A home moves whenever another node changed the page more, counted in bytes that differ from the twin. A home that ties for the most keeps the page. Otherwise it goes to the lowest-numbered of the nodes that tie.
- The home moves first, and the changes go to the new one, so neither the page nor its main writer's changes are sent.
- Work that fails keeps its writes.
- A float write of a NaN, where the node already sees a NaN of that width, leaves those bytes as they are. It fetches pages and is refused like any other write. Over anything else, it stores the standard NaN.
- Writing the value that a byte had at the last barrier isn't a change. It isn't sent, can't conflict, and doesn't count toward moving the home.
- The pages' first homes divide the address space into equal runs, in the order of the nodes.
- A barrier's report goes to the caller that ended the round. Each node in a conflict can also ask for its own, until the next barrier.
- A report that's kept stays the same after later rounds. Its count and its first few conflicts can be had without paying for the rest, and so can a node's.
- Four nodes that clash over a whole 128 MiB grid peak under 4 GiB, on pages of any size, whether or not it's declared, and also while the caller and each node go through their conflicts.
- A declaration is checked for its count, its alignment, its range and an overlap, in that order. An overlap names the lowest declaration that's in the way.
- A float sum goes in node order, and rounds to its own width after each subtraction and addition. A NaN that results is the standard one, and is no conflict.
- A tie for a min or a max, as between 0.0 and -0.0, goes to the lowest-numbered changer.
- A declaration takes no memory for each of its numbers, and those that a round doesn't touch don't slow it.
- Two million declarations take a few seconds at most, in any order, and up to 72 bytes each.
- A fetched page that a node has written, but whose bytes are all as they were at the last barrier, is given back and counted like any other.
- Filling a page's rows and releasing each takes about as long as just filling them, going up or down, however large the page is. So does putting the old rows back and releasing each.
- A wide release costs in step with the pages that the node holds, and a narrow one with the pages in its range.
