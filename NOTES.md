# Notes

## Open questions about the spec
None.

## Rules that must always hold
1. A read that succeeds covers the range that I asked for exactly, in order, and says what each cell
   holds. I never get a list that was cut short.
2. I'm told that a value is whole only if all of its cells come from one write and are in order,
   whichever rows of a group they came from. Two writes of equal values are still two writes.
3. Fragments that come back together in their original order are the whole value again.
4. A copy behaves as though its source had been read first, however the two ranges overlap.
5. A call changes only what I asked it to. A write, a fill, a copy or an erase changes all the cells
   in its range, and no others. A call on a group, including a hand-over, leaves its other rows
   alone. A call that's refused changes nothing.
6. No offset or size makes the package crash or wrap, or makes a read stop my program. The one
   exception is that a row needs memory for the fragments that it stores. A pattern that's spread by
   copies is stored as one fragment for each copy, and no copy is refused for that.
7. A read of a range that's inside the row is refused exactly when it has more than 4,194,304
   pieces.
8. A comparison lists exactly the cells where two rows disagree, and a join keeps exactly those
   where they agree.
9. Handing a row over to a group is never refused, and loses nothing. What was whole is still whole,
   and fragments that could have come back together still can.
10. No call takes room again for a value that's already stored.
11. A command, a server, a web page or a library that imports the package can be released, whichever
    calls it makes and whatever type of value it stores.

## Other rules
- A range of size 0 is allowed at any offset. Reading it gives no pieces, and changing it does nothing.
- A width less than 1 is refused even if the range is empty.
- A row on its own, or a whole group, numbers its writes and fills from 0, and an origin shows that
  number. A call that stores nothing takes no number, and no number is used again.
- When a row is handed over, the writes that still have a cell in it take the group's next numbers,
  in order of their lowest cells.
