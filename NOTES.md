# Notes

## Open questions about the spec
- **Should a read refuse a range that has too many pieces to list?** Today it doesn't. A `read` of a
  huge fill lists every repetition and can run out of memory, which falls short of rule 6. Reading
  64 Mi cells of a one-cell fill takes 4 GiB. Refusing it would take a limit, and SPEC.md gives
  none. The other way is for one piece to stand for many repetitions, which changes what every
  caller reads. `first_piece` steps through such a range safely.
- **Should a pattern that's spread by copies be stored once?** Today each copy of it is a fragment.
  So 28 copies that each double a 16-cell fill need 2^28 fragments, or about 15 GiB, which also
  falls short of rule 6. Storing them once would take a new layout, in which ranges share their
  fragments.
- **Should origins be comparable between a row and its copy?** Today they aren't. Both go on
  numbering their writes from the same count, so an analysis that joins two branches could take
  different writes for the same one. Telling them apart would take a name for each branch, from the
  caller.
- **Does "values of any type" include those with a `cleanup`, or that are `must finish`?** Here it
  doesn't. The compiler refuses to store them, since fragments share their value through a Frozen.
- **What does a fill write?** SPEC.md doesn't say. Here it repeats one value across a range, as
  `memset` does, and each repetition counts as a write of its own. So half of one repetition and
  half of another never make a whole value.
- **Is an erased cell different from one that was never written?** Here it isn't. Both are gaps.
- **What does copying a gap do?** Here it makes a gap at the destination.

## Rules that must always hold
1. A read's pieces cover the range that I asked for exactly, in order, and say what each cell holds.
2. I'm told that a value is whole only if all of its cells come from one write and are in order.
   Two writes of equal values are still two writes.
3. Fragments that come back together in their original order are the whole value again.
4. A copy behaves as though its source had been read first, however the two ranges overlap.
5. A write, a fill, a copy or an erase changes all the cells in its range, and no others.
6. A call that's refused changes nothing, and no offset or size makes the package crash or wrap.
7. A program that imports the package can be released.

## Other rules
- A range of size 0 is allowed at any offset. Reading it gives no pieces, and changing it does nothing.
- A read that has a whole value and anything else, even a gap, returns pieces.
- A width less than 1 is refused even if the range is empty.
- If both the width and the range are bad, the error is about the width. If both of a copy's ranges
  are bad, it's about the source.
