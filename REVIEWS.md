# Reviews

## 2027-01-09, at 16f1907
I found one bug, which stops some importers from shipping. I found no wrong answer from any call.

### Bug: a web page or a library that reads a `Row<Text>` can't be released
**Input.** Run `stet new page web`, add this package with `stet add`, delete site/src/app.tests, and put this in site/src/app.stet. Then run `stet release`.

```stet
import local/cells { Row }

fn is_whole() -> Bool {
  var row = Row<Text>.new()
  row.write(0, 8, "pointer") catch _ { return false }
  (row.read(0, 8) is :whole(_)) catch _ { false }
}

view Page() { <p>"{is_whole()}"</p> }
```

For a library, run `stet new memory package empty`, add this package, and put this in memory.stet. Then run `stet release --lib python memory.stet -o dist`, or `stet publish ../published 1.0`.

```stet
pub module

import local/cells { Row }

export fn is_whole(offset: Int, size: Int) -> Bool fails cells.RangeError {
  var row = Row<Text>.new()
  row.write(0, 8, "pointer")
  row.read(offset, size) is :whole(_)
}
```

**The right answer.** Each is released. SPEC.md asks for a package that other programs import, with values of any type. NOTES.md's rule 7 and README.md both say that a program that imports it can be released.

**What happened.** `stet check`, `stet prove` and `stet build` pass, so the user gets no warning until they ship. Then all three commands exit with 1 and write no release, because of five errors in this package's files, such as:

```text
deps/local.cells/cells.stet:223:13: error: unproved: This call may not satisfy a `require` clause, and `must only panic explicitly` covers it. This is in package `local/cells`. Its author needs to fix it.
```

- **Types:** both examples are released with `Row<Int>`. A library also fails with u64, F64, `List<u8>` and a record.
- **Calls:** in a library, `read`, `first_piece`, `copy_range`, `compare`, `join` and `adopt_row` each fail by themselves. `write`, `fill`, `erase` and `branch` don't. A page or a library that uses most of the calls gets 14 errors, in cells.stet, group.stet and runs.stet.
- **Libraries:** `--lib` fails for C, Rust, JavaScript and WebAssembly too, and `--thorough` doesn't help. It passes once `pub module` is removed, but then the library can't be published. One with no exports can't be published either, and `stet add` of it says NOT READY and exits with 3.
- **Not affected:** a command and a server were released. So was a command that reaches this package through such a library.

### What else I tried
- **Callers' own loops:** changing a row while stepping through it, and writing back a value that was just read. None makes a hidden copy of the row, and a borrow that's used after a change doesn't compile.
- **Memory and time:** rows that are loaded and then almost emptied, a huge fill with a million holes that are then repaired, a hand-over after 160 million overwrites, and a million groups nested through `adopt_row`.
- **JavaScript and WebAssembly:** a read at the limit and over it, and a million values handed over, branched and joined. A read at the limit takes 1.9 s and 729 MB in JavaScript, where README.md gives a tenth of a second and 256 MiB.
- **Publishing this package:** it passes, with six `not-assumed` warnings, and says that importers will have to prove the claims that they rely on. A command that relies on a group's claims was released.

### For the owner to decide
1. **Should handing a row over take room for each value again?** With 1 GiB stored as `[u8; 4096]` pages, `adopt_row` took the program from 1,104 MB to 2,218 MB, and it stayed there, though the row wasn't kept. A branch of that row took 1 MB. README.md says that values are never copied, and that a hand-over takes memory for its fragments, so a loader could run out of memory without expecting to.
2. **Should using a row after it's handed over be an error?** The ticket says that the row is no longer mine unless I copy it first. But `group.adopt_row(row)` and then `row.write(8, 8, "late")` compiles with no warning, since Stet copies the row, and the group never gets that write. Handing the same row over twice compiles too, so the earlier review's second question can arise without the user ever writing `copy`.

## 2027-01-09, at ffd669b
I found no bug.

### What I tried
All of it went through programs that add the package with `stet add`.
- **Against a plain model of my own:** 36 million random steps of fills, overlapping copies, erases, reads, branches, drops, comparisons, joins and hand-overs, with many equal values. The rows had 16, 64 or 40,000 cells, at the lowest offset, the highest, 0 and 2^53. A shorter run also passed as JavaScript and as WebAssembly.
- **Edges:** values 2^63 - 1 cells wide, a join over every offset, each error's message, and a read at the limit and one piece over it.
- **Types:** released importers for 21 kinds of value, including `none`, an empty record, a `unique` type, a 4 KB array, and a type that holds a row or a group of itself. A million rows nested in one another were built and freed.
- **Other importers:** ones that make only a call or two, ones that read under `must not panic`, and eight tasks that each copy one group and change their copy.
- **Cost:** 1 million and 16 million values, written upward, downward, at random and as a queue, then shifted, handed over and joined. Also 300,000 small rows. The slowest single call, a join that emptied a row of 32 million values, took 8 s.

### For the owner to decide
1. **Should branches share their fragments?** Each branch takes time and memory for all of its row's fragments, even if it never changes. With a million values in a row (88 MB), 100 branches took 3.1 s and 4.2 GB, and running out of memory stops the program. README.md says that a branch costs what `copy row` does, and that `copy row` shares the stored values, so a user could expect it to be cheap.
2. **Should a row and its copy agree once both are handed over?** This is NOTES.md's open question. Write "pointer" at (0, 8), and hand over a copy of the row and then the row. Comparing them gives (0, 8), and a join erases "pointer", though neither row changed after the copy. README.md warns of it, but an analysis that does this loses all that it loaded, and gets no error.

One named gap is decided already (NOTES.md, rule 6): a pattern that's spread by copies. Doubling one cell 24 times took 2.3 s and 687 MB.
