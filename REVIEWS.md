# Reviews

## 2027-01-09, at ffd669b
I found no bug.

### What I tried
All of it went through programs that add the package with `stet add`.
- **Against a plain model of my own:** 36 million random steps of fills, overlapping copies, erases, reads, branches, drops, comparisons, joins and hand-overs, with many equal values. The rows had 16, 64 or 40,000 cells, at the lowest offset, the highest, 0 and 2^53. A shorter run also passed as JavaScript and as WebAssembly.
- **Edges:** values 2^63 - 1 cells wide, a join over every offset, each error's message, and a read at the limit and one piece over it.
- **Types:** released importers for 21 kinds of value, including `none`, an empty record, a `unique` type, a 4 KB array, and a type that holds a row or a group of itself. A million rows nested in one another were built and freed.
- **Other importers:** ones that make only a call or two, ones that read under `must not panic`, and eight tasks that each copy one group and change their copy.
- **Cost:** 1 million and 16 million values, written upward, downward, at random and as a queue, then shifted, handed over and joined. Also 300,000 small rows. The slowest single call, a join that emptied a row of 32 million values, took 8 s.

### For the owner to decide
1. **Should branches share their fragments?** Each branch takes time and memory for all of its row's fragments, even if it never changes. With a million values in a row (88 MB), 100 branches took 3.1 s and 4.2 GB, and running out of memory stops the program. README.md says that a branch costs what `copy row` does, and that `copy row` shares the stored values, so a user could expect it to be cheap.
2. **Should a row and its copy agree once both are handed over?** This is NOTES.md's open question. Write "pointer" at (0, 8), and hand over a copy of the row and then the row. Comparing them gives (0, 8), and a join erases "pointer", though neither row changed after the copy. README.md warns of it, but an analysis that does this loses all that it loaded, and gets no error.

One named gap is decided already (NOTES.md, rule 6): a pattern that's spread by copies. Doubling one cell 24 times took 2.3 s and 687 MB.
