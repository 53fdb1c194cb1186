# Notes

## Open questions about the spec
None.

## Rules that must always hold
1. A read's pieces cover the range that I asked for exactly, in order, and say what each cell holds.
2. I'm told that a value is whole only if all of its cells come from one write and are in order.
   Two writes of equal values are still two writes.
3. Fragments that come back together in their original order are the whole value again.
4. A copy behaves as though its source had been read first, however the two ranges overlap.
5. A write, a fill, a copy or an erase changes all the cells in its range, and no others.
6. A call that's refused changes nothing, and no offset or size makes the package crash or wrap. The
   one exception is that a row needs memory for the fragments that it stores. A pattern that's
   spread by copies is stored as one fragment for each copy, and no copy is refused for that.
7. A command, a server, a web page or a library that imports the package can be released, whichever
   calls it makes and whatever type of value it stores.
8. No offset or size makes a read stop my program.
9. A read of a range that's inside the row is refused exactly when it has more than 4,194,304
   pieces.
10. A read that succeeds covers its whole range. I never get a list that was cut short.
11. In a group, a value is whole only if all of its cells come from one write and are in order,
    whichever rows they came from.
12. A comparison lists exactly the cells where two rows disagree, and a join keeps exactly those
    where they agree.
13. A call on a group changes only the row that I asked it to change, and a refused call changes
    nothing.
14. Handing a row over to a group loses nothing. What was whole is still whole, and fragments that
    could have come back together still can.
15. Handing a row over changes no row that's already in the group, and is never refused.
16. No call takes room again for a value that's already stored.

## Other rules
- Each repetition of a fill is its own write, so half of one and half of another are never whole.
- An erased cell is the same as one that was never written, and copying a gap makes a gap.
- Origins are comparable within a row on its own, or across all the rows of one group. They needn't
  be comparable between a row or a group and its copy.
- A row needn't store values that have a `cleanup` or are `must finish`. Storing an id will do.
- A range of size 0 is allowed at any offset. Reading it gives no pieces, and changing it does nothing.
- A read that has a whole value and anything else, even a gap, returns pieces.
- A width less than 1 is refused even if the range is empty.
- If both the width and the range are bad, the error is about the width. If both of a copy's ranges
  are bad, it's about the source.
- A read of a range that isn't inside the row gets that error, however many pieces it has.
- A refused read takes about as much time and memory as a read at the limit, or less.
