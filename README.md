# cells
This Stet package models memory for debuggers and program analyzers. A row of cells stores values that span several cells, and remembers which fragments survive when they're partly overwritten or copied. Fragments that come back together in their original order are the whole value again.

Add it to a project with `stet add PATH/TO/THIS/FOLDER local/cells`. This program damages a value and then repairs it, and demo/main.stet is a longer example.

```stet
import local/cells { Row }

fn main() {
  var memory = Row<Text>.new()
  memory.write(0, 8, "pointer")

  // Save two of its cells, and then overwrite them.
  memory.copy_range(source: 2, target: 100, size: 2)
  memory.write(2, 2, "flags")

  if memory.read(0, 10) is :pieces(pieces) {
    for piece in pieces {
      contents = piece.fragment.map(part => "{part.value} from its cell {part.start}") else "a gap"
      Console.print("{piece.size} cells at {piece.offset}: {contents}")
    }
  }

  memory.copy_range(source: 100, target: 2, size: 2)  // Put them back.
  if memory.read(0, 8) is :whole(value) { Console.print("{value} is whole again") }
}
```
```text
2 cells at 0: pointer from its cell 0
2 cells at 2: flags from its cell 0
4 cells at 4: pointer from its cell 4
2 cells at 8: a gap
pointer is whole again
```

## Rows
| Call | What it does |
|-|-|
| `Row<T>.new()` | Makes an empty row. |
| `write(offset, width, value)` | Stores a value in `width` cells. |
| `fill(offset, size, value, width = 1)` | Repeats a value across a range, and cuts the last repetition short if need be. Each repetition is a separate write. |
| `copy_range(source, target, size)` | Copies a range, gaps included, as though its source had been read first. |
| `erase(offset, size)` | Turns a range into a gap, as if it had never been written. |
| `read(offset, size)` | Returns `:whole(value)` if the range is exactly one value, and otherwise `:pieces(list)`. |
| `first_piece(offset, size)` | Returns just the first piece, or none if the range is empty. |

A `Piece` has an `offset`, a `size` and a `fragment`, which is none for a gap. `piece.whole()` returns the value if the piece is all of it. A `Fragment` has the `value`, its full `width`, the cell of it that the piece begins with (`start`), and an `origin`, which is equal for fragments of the same write.

- Values are never compared or copied. T can be any type that holds no borrows, unless it has a `cleanup` or is `must finish`. For one of those, store an id.
- What you read borrows from the row, so finish with it, or copy the value, before you change the row.
- `copy row` makes an independent row. Don't compare its origins with the original's, since different writes can have equal origins in the two. Use a group for that.

### Errors
Every Int is an offset, including the negative ones. A call that fails changes nothing, and gives the first `RangeError` here that applies. A copy checks its source before its target.

| Error | Cause |
|-|-|
| `:bad_width(width)` | The width is less than 1. |
| `:negative_size(size)` | The size is negative. |
| `:past_end(offset, size)` | The range goes past the highest Int. |
| `:too_many_pieces(offset, size)` | A `read` has more than `cells.max_pieces` pieces, which is 4,194,304. You never get part of a list. |

That limit is on pieces, and not on cells. A gap is one piece, and so is each repetition of a fill, even one that's cut short. If a refused size came from the program that you're examining, it may just be wrong. To see the range anyway, step through it with `first_piece`, which has no limit:

```stet
fn count_gaps(memory: Row<Text>, offset: Int, size: Int) -> Int {
  var gaps = 0, done = 0
  while done < size and memory.first_piece(offset + done, size - done) is some(piece) {
    if piece.fragment is none { gaps += 1 }
    done += piece.size
  }

  gaps
}
```

That takes time for each piece, so stop once you've seen enough. You can also read the range in parts, but a value that lies across two parts isn't whole in either.

### Unsigned 64-bit addresses
Convert addresses with these functions, and pass the offsets in pieces and errors back through `address_of`. A size is still an Int, so one call covers at most 2^63 - 1 cells.

```stet
fn offset_of(address: u64) -> Int { Int.wrap(address ^ (1 << 63)) }
fn address_of(offset: Int) -> u64 { u64.wrap(offset) ^ (1 << 63) }
```

Don't use `Int.wrap(address)` alone. A range that crosses address 2^63 would be refused, and one that goes past the highest address would run on into address 0.

## Groups of rows
In a `Group`, origins are equal exactly when they come from the same write, whichever rows hold them. So fragments can come back together from different rows, and you can tell where two branches agree.

```stet
import local/cells { Group }

fn main() {
  var group = Group<Text>.new()
  taken = group.add_row()
  group.write(taken, 0, 8, "pointer")

  // Each branch writes an equal value, and one also damages the pointer.
  not_taken = group.branch(taken)
  group.write(taken, 16, 4, "count")
  group.write(not_taken, 16, 4, "count")
  group.write(not_taken, 2, 2, "flags")

  for range in group.compare(taken, not_taken, 0, 32) {
    Console.print("they disagree about {range.size} cells at {range.offset}")
  }

  // The branches meet.
  Console.print("first join changed it: {group.join(source_row: not_taken, target_row: taken)}")
  Console.print("second join changed it: {group.join(source_row: not_taken, target_row: taken)}")
}
```
```text
they disagree about 2 cells at 2
they disagree about 4 cells at 16
first join changed it: true
second join changed it: false
```

| Call | What it does |
|-|-|
| `Group<T>.new()` | Makes a group with no rows. |
| `add_row()` | Adds an empty row, and returns its number. Rows are numbered from 0. |
| `adopt_row(row)` | Takes over a `Row` with all that it holds, and returns its number. It's never refused. |
| `branch(row)` | Adds a row that holds the same cells, and returns its number. |
| `drop_row(row)` | Removes a row. Its number is never used again. |
| `write`, `fill`, `erase`, `read`, `first_piece` | Each takes a row's number first, and then works as it does for a row on its own. |
| `copy_range(source_row, source, target_row, target, size)` | Copies a range between rows, in the same way as within one. |
| `compare(first_row, second_row, offset, size)` | Lists each `Range` (an `offset` and a `size`) where two rows disagree. They're in order, no two touch, and there's no limit on how many. |
| `join(source_row, target_row)` | Turns each cell of the target where the rows disagree into a gap, and returns whether any changed. |

- Rows agree at an offset if both have a gap there, or both hold the same cell of the same write. Equal values aren't enough, and nor are two repetitions of one fill. A call's two rows may be the same.
- A call that names a missing row changes nothing, and fails with `MissingRow { row }` before any `RangeError`, even for an empty range. If both rows are missing, it names a copy's source, a comparison's first row or a join's target.
- A row that you hand over with `adopt_row` gets new origins, so don't compare them with ones that you read before. A row and its copy, if both are handed over, agree only where both have gaps. To get rows that agree, hand one over and `branch` it.
- **If you go on using a row after you've handed it over, you're using an independent copy,** as if you had passed `copy row`. There's no error, and the group never sees your later writes. Handing it over again brings different writes.
- `copy group` makes an independent group. Don't compare its origins with the original's.

## Cost
A call takes a search in a sorted map for each row that it names, each stored fragment that it touches and each piece that it reads. A join touches all the fragments of both rows. The number of cells doesn't matter, and a fill is stored as one fragment. A value takes room once, and is freed when no row holds any of its cells.

These figures are for Ints, in an optimized build on x86-64 Linux. A development build (`stet run` or `--dev`) can take four times as long, and JavaScript takes much more time and memory.

| Work | Time | Memory |
|-|-|-|
| Storing a million values | 1 µs to write or read one at random | 90 MB |
| Branching or copying that row | Under 0.1 s | 43 MB |
| Handing it over, however large its values are | 0.25 s | 120 MB |
| A copy, a comparison or a join of two such rows | 1 s or less | Grows with the fragments |
| Reading a fill at the limit, or a refused read of any size | 0.1 s | 256 MiB, at 64 bytes a piece |

Running out of memory stops the program, and no change is refused to prevent it. Leave room for a read at the limit, and watch for two cases:
- **A branch or a copied row may store all of its fragments again,** even if you never change it, and shares only the values. A million values with 100 untouched branches take 4.4 GB. `copy group` does the same for each row.
- **A copy stores a fragment for each one in its source,** so a pattern that you spread by copying takes memory for each repetition. Use `fill` where you can.

## What's proved
The claims are beside each call, and those about several calls are in proved.stet.
- **Reads.** The pieces cover the range exactly and in order. Each is right about its cells, and as long as it can be. A read or a piece is whole exactly when it has all the cells of one write, in order, and no others.
- **Changes.** Each call does what the tables above say to each cell, even if a copy overlaps itself, and changes no other cell or row. So a value that's partly overwritten isn't whole, and one that's put back together is.
- **Origins.** A new write gets an origin that no cell of its row or group has, and a copy or a branch keeps each cell's origin.
- **Comparisons and joins.** A comparison lists exactly the cells that disagree. A join keeps exactly those that agree, and reports a change exactly when there was one.
- **Hand-overs.** The row keeps its values, fragments and gaps. Two cells come from one write exactly when they did before, and none gets an origin that the group already had.
- **Errors.** A call fails exactly in the cases above, with the error given there, and then changes nothing. A read inside the row succeeds if it has at most `max_pieces` cells, or is one whole value.
- **Addresses.** `offset_of` keeps their order and distance, `address_of` undoes it, and a range fits exactly when it ends by the highest address.
- **Crashes.** Every call ends, and no offset, size or width can overflow. `read`, `first_piece` and `compare` never panic. A change can panic only where it checks for too many writes, rows or fragments.

The proofs have these limits:
- They're checked for values that are Int or Text, and not for every T. If your own claims rely on them, your release proves those that it needs for your type.
- They assume the claims of Stet's sorted map, and that memory doesn't run out.
- They show which checks can panic, but not how soon, and no test gets near those limits. They are 2^63 writes to a row or a group, 2^63 rows added, 2^48 rows at once, and 2^48 fragments in a row. Because of them, a program that says `must not panic` can't change a row or a group.

## What's only tested
- How a call's steps and memory grow, and when a value or a dropped row is freed, are tested. The figures under Cost are only measured.
- A copied row or group is independent, and so is a row that's used after it's handed over.
- A hand-over numbers only the writes that still have a cell, so only those count toward the group's limit.
- Each error has the right message.
- A command, a server, a web page or a library that imports the package can be released, and a library can be published. The scripts in test/ try every call on several types, `must terminate`, and an importer's own claims.

The tests also compare every call with a plain list of cells, and run this page's examples.
