# cells
A row of cells for debuggers and program analyzers that model memory. It stores values of any type that span several cells, and remembers exactly which fragments survive when they're partly overwritten or copied. Fragments that come back together in their original order are the whole value again. A group keeps several rows together, so that you can copy between them, compare them and join them.

Add it to a Stet project with `stet add PATH/TO/THIS/FOLDER local/cells`.

```stet
import local/cells { Row }

fn main() {
  var memory = Row<Text>.new()
  memory.write(0, 8, "pointer")

  // Save two of its cells, and then overwrite them.
  memory.copy_range(source: 2, target: 100, size: 2)
  memory.write(2, 2, "flags")

  if memory.read(0, 10) is :pieces(pieces) {
    for piece in pieces {
      contents = piece.fragment.map(part => "{part.value} from its cell {part.start}") else "a gap"
      Console.print("{piece.size} cells at {piece.offset}: {contents}")
    }
  }

  memory.copy_range(source: 100, target: 2, size: 2)  // Put them back.
  if memory.read(0, 8) is :whole(value) { Console.print("{value} is whole again") }
}
```
```text
2 cells at 0: pointer from its cell 0
2 cells at 2: flags from its cell 0
4 cells at 4: pointer from its cell 4
2 cells at 8: a gap
pointer is whole again
```

demo/main.stet is a longer example.

## Calls
| Call | What it does |
|-|-|
| `Row<T>.new()` | Makes a row with nothing in it. Values are never compared or copied, so T can be any type that holds no borrows, unless it has a `cleanup` or is `must finish`. For one of those, store an id. |
| `write(offset, width, value)` | Stores a value in `width` cells. |
| `fill(offset, size, value, width = 1)` | Repeats a value across a range, and cuts the last repetition short if it doesn't fit. Each repetition counts as a separate write. |
| `copy_range(source, target, size)` | Copies a range, gaps included, as though its source had been read first. |
| `erase(offset, size)` | Turns a range into a gap, as if it had never been written. |
| `read(offset, size)` | Returns `:whole(value)` if the range is exactly one value, and otherwise `:pieces(list)`. It refuses a range that has more than 4,194,304 pieces. |
| `first_piece(offset, size)` | Returns just the first piece, or none if the range is empty. Use it to step through a range that `read` refuses. |

A `Piece` has an `offset`, a `size` and a `fragment`, which is none for a gap. A `Fragment` has the `value`, its full `width`, the cell of it that the piece begins with (`start`), and an `origin`, which is equal for fragments of the same write. `piece.whole()` returns the value if the piece is all of it. What you read borrows its values from the row, so finish with it, or copy the value, before you change the row.

Every Int is an offset, including the negative ones. A call fails with a `RangeError`, and changes nothing, if a size is negative, a width is less than 1, or a range goes past the highest Int. A `read` also fails if its range has too many pieces, as described below.

`copy row` makes an independent row that shares the stored values, as for a branch of an analysis. Compare origins only within one row, since different writes made after the copy can have equal origins in the two. For branches that you'll compare, use a group.

## Ranges with too many pieces
`read` lists at most `cells.max_pieces` pieces, which is 4,194,304. If a range is inside the row and has more, the call fails with `:too_many_pieces(offset, size)`, which holds the range that you asked for. You never get part of a list.

The limit is on pieces, and not on cells. A gap is one piece, and so is each repetition of a fill, even one that's cut short. So a range inside the row can always be read if it has at most `max_pieces` cells, or holds one whole value.

If a range is refused, and its size came from the program that you're examining, that size may just be wrong. To see what the range holds anyway, step through it with `first_piece`, which has no limit and builds no list:

```stet
fn count_gaps(memory: Row<Text>, offset: Int, size: Int) -> Int {
  var gaps = 0, done = 0
  while done < size and memory.first_piece(offset + done, size - done) is some(piece) {
    if piece.fragment is none { gaps += 1 }
    done += piece.size
  }

  gaps
}
```

That takes time for each piece, so stop once you've seen enough. You can also read the range in shorter parts, but a value that lies across two of them isn't whole in either.

## Groups of rows
A `Group` holds rows whose origins are comparable: they're equal exactly when they come from the same write, whichever rows hold them. So fragments that come back together are whole again, whichever rows they passed through, and you can tell where two branches agree.

```stet
import local/cells { Group }

fn main() {
  var group = Group<Text>.new()
  taken = group.add_row()
  group.write(taken, 0, 8, "pointer")

  // Each branch writes an equal value, and one also damages the pointer.
  not_taken = group.branch(taken)
  group.write(taken, 16, 4, "count")
  group.write(not_taken, 16, 4, "count")
  group.write(not_taken, 2, 2, "flags")

  for range in group.compare(taken, not_taken, 0, 32) {
    Console.print("they disagree about {range.size} cells at {range.offset}")
  }

  // The branches meet.
  Console.print("first join changed it: {group.join(source_row: not_taken, target_row: taken)}")
  Console.print("second join changed it: {group.join(source_row: not_taken, target_row: taken)}")
  group.drop_row(not_taken)

  if group.read(taken, 0, 32) is :pieces(pieces) {
    for piece in pieces {
      contents = piece.fragment.map(part => "{part.value} from its cell {part.start}") else "a gap"
      Console.print("{piece.size} cells at {piece.offset}: {contents}")
    }
  }
}
```
```text
they disagree about 2 cells at 2
they disagree about 4 cells at 16
first join changed it: true
second join changed it: false
2 cells at 0: pointer from its cell 0
2 cells at 2: a gap
4 cells at 4: pointer from its cell 4
24 cells at 8: a gap
```

| Call | What it does |
|-|-|
| `Group<T>.new()` | Makes a group with no rows. |
| `add_row()` | Adds an empty row, and returns its number. Rows are numbered from 0 as they're added. |
| `adopt_row(row)` | Takes a `Row` that was on its own, adds it with all of its values, fragments and gaps, and returns its number. It's never refused. To keep the row too, pass `copy row`. |
| `branch(row)` | Adds a row that holds the same cells, and returns its number. |
| `drop_row(row)` | Removes a row. Its number is never used again. |
| `write`, `fill`, `erase`, `read`, `first_piece` | Each takes a row's number first, and then has the same arguments, rules, limit and errors as for a row on its own. |
| `copy_range(source_row, source, target_row, target, size)` | Copies a range from one row to any offset in another, gaps included, as though its source had been read first. |
| `compare(first_row, second_row, offset, size)` | Returns the parts of a range where two rows disagree, in order, each as a `Range` with an `offset` and a `size`. Each is as long as it can be within your range, so no two touch. There's no limit on pieces. |
| `join(source_row, target_row)` | Leaves the target row with each cell where the two agree, and a gap at every other offset. Returns whether any of its cells changed. |

Two rows agree at an offset if both have a gap there, or both hold the same cell of the same write. Equal values aren't enough, and nor are two repetitions of one fill. In a copy, a comparison or a join, the two rows may be the same.

A call that names a row that isn't there fails with `MissingRow`, whose `row` is that number, and changes nothing. That comes before any `RangeError`, even for an empty range. If two rows are missing, it's about a copy's source, a comparison's first row, or a join's target.

A row that you hand over with `adopt_row` brings writes of its own, and they get origins that are new to the group. So don't compare those with origins that you read before. If you hand over a row and also a copy of it, their writes count as different ones, even those made before the copy, and the two agree only where both have gaps. To get rows that agree, hand one over and `branch` it.

**If you go on using a row after you've handed it over, you're using an independent copy.** That isn't an error, since Stet makes the copy for you. The group never sees your later writes to it, and handing it over again brings different writes. To change the group's row, use the number that `adopt_row` returned.

`copy group` makes an independent group. Don't compare its origins with the original's.

## Unsigned 64-bit addresses
Convert addresses with these two functions, which put address 0 at the lowest offset and the highest address at the highest.

```stet
fn offset_of(address: u64) -> Int { Int.wrap(address ^ (1 << 63)) }
fn address_of(offset: Int) -> u64 { u64.wrap(offset) ^ (1 << 63) }
```

Pieces and errors hold offsets, so pass those through `address_of`. A size is still an Int, so one call covers at most 2^63 - 1 cells.

Don't use `Int.wrap(address)` alone. A range that crosses address 2^63 would be refused, and one that goes past the highest address would run on into address 0.

## Cost
The times and sizes here were measured in an optimized native build on x86-64 Linux, as `stet release` and `stet build` make, with values that are Ints. A development build (`stet run` or `--dev`) can take four times as long. JavaScript, as in a web page, takes much more time and memory.

A call takes a search in a sorted map for each stored fragment that it touches, and a read takes one for each piece. The number of cells doesn't matter, and a fill is stored as one fragment. But `read` lists every repetition of a fill, at about 64 bytes each, so a read at the limit takes about 256 MiB. For a fill, that takes about a tenth of a second. A read that's refused costs about as much as one at the limit, however large its range is.

A copy stores a fragment for each one in its source. So if you spread a pattern by copying it again and again, memory grows with the number of repetitions. No copy is refused for that, so memory can run out, which stops the program. Use `fill` where you can.

A value is freed once none of its cells is left, in the row or in any copy of it. A row of a million values takes about 90 MB, and writing or reading one at random takes about a microsecond. Each value takes room once, however many fragments and rows hold it.

**A branch or a copied row may store all of its fragments again,** even if you never change it, and shares only the values. That's about 43 MB for a million fragments, so a row of a million values and 100 untouched branches take 4.4 GB. `copy group` does the same for each of its rows.

In a group, a call also takes a search for each row that it names, and visits no other row. A copy, a comparison or a join takes time and memory for the stored fragments that it covers, which for a join is all those in both rows. With a million values in each row, each takes about a second or less. A branch costs what `copy row` does. Handing a row over takes time and memory for its stored fragments, which is about a quarter of a second and 120 MB for a million values. That doesn't depend on how large the values are, whether or not you keep a copy of the row. A row that's dropped gives back its memory, and a value is freed once no row holds any of its cells.

## What's proved
- A read's pieces cover the range exactly and in order. Each says correctly what its cells hold, and is as long as it can be. `first_piece` returns such a piece at the start of its range.
- A read of a range that's inside the row is refused exactly when the range has more than `max_pieces` pieces, so no list is longer than that. It succeeds if the range has at most that many cells, or holds one whole value.
- A read or a piece is reported whole exactly when it has all the cells of one value, from the same write and in order, and no others. The value reported is that one.
- A write, a fill, a copy or an erase does what the table under Calls says to each cell in its range, even if a copy overlaps itself, and changes no other cell.
- If part of a value is saved elsewhere, overwritten and put back, that value is whole again. A value that's partly overwritten isn't whole, even if the new value is equal to it (proved.stet).
- A call fails exactly in the cases given above, and then changes nothing. Its error names what's wrong: a bad width before a bad range, a bad range before too many pieces, and a copy's source before its target.
- With `offset_of`, addresses keep their order and distance, and a range is inside the row exactly when it ends by the highest address. `address_of` undoes it (proved.stet).
- Every call ends, and none of the package's offsets, sizes or widths can overflow. `read` and `first_piece` never panic.
- A write, a fill, a copy or an erase can panic only where it checks that the row hasn't had too many writes, or stored too many fragments (proved.stet).

In a group:
- A row is read, written, filled and erased by the rules above, with the same limit and errors. So a read is whole exactly when it has all the cells of one write, in order, whichever rows they came from.
- A new write gets an origin that no cell of any row has, and cells with equal origins have the same value. A branch or a copy gives each cell the value and the origin that its source had.
- A row that's handed over has the same values, fragments and gaps at every offset. Two of its cells come from one write exactly when they did before, and none has an origin that the group had already.
- Handing a row over leaves the same values whole, and a copy within it repairs a value exactly when it would have before. Its fragments never make a whole value with cells that the group had already (proved.stet).
- A comparison lists exactly the cells where two rows disagree, in ranges that are in order and don't touch.
- A join keeps exactly the cells where two rows agree, at every offset, and reports a change exactly when a cell changed. Repeating the join reports no change (proved.stet).
- A value that's copied to another row in two parts is whole there, even once its own row is dropped. Parts of two branches' writes never make a whole, even if their values are equal (proved.stet).
- A call changes no row but the one that it's asked to, and a new row gets the next number. A call fails exactly in the cases given above, with the error given there, and then changes nothing.
- Every call ends. `read`, `first_piece` and `compare` never panic. The others can panic only where they check for too many writes, rows or fragments (proved.stet).

### Where the proofs stop
- They're checked for values that are Int or Text, and not for every T. If claims of your own rely on them, your release proves those that it needs for your type. They assume the claims of Stet's sorted map.
- They show which checks can panic, but not how soon. The limits are 2^63 writes to a row or a group, 2^63 rows added, 2^48 rows at once, and 2^48 fragments in a row. That a check panics no sooner isn't proved, and no test gets near them.
- They assume that memory doesn't run out, so leave room for a read at the limit and for each row's fragments. A branch or a copied row stores all of its fragments again, and shares only the values (see Cost).

### What's only tested
- A value is freed with its last cell, and no sooner (tests/freeing.tests).
- A call takes as many steps for a huge range as for a small one with the same fragments, and doesn't visit the values outside its ranges. Its steps grow about in proportion to the fragments inside them (tests/cost.tests).
- A refused read takes about as many steps and as much memory as a read at the limit (tests/cost.tests).
- A copy, a comparison or a join costs the same however many cells and repetitions it covers, and grows about in proportion to its fragments. No call visits the rows that it doesn't name (tests/cost.tests).
- Handing a row over costs the same however many cells and repetitions it has, and grows about in proportion to its fragments. Only the writes that still have a cell in it count toward the group's limit (tests/cost.tests and tests/group.tests).
- A write or a fill takes room for its value once, and no other call's steps or memory depend on how large the values are (tests/value_size.tests and test/large_values.stet).
- A group's memory doesn't grow as rows are branched and dropped (test/large_group.stet).
- A copied row or group is independent, even if the copy of a row is handed over. So is a row that you use after handing it over.
- Each error's message.
- A command, a server, a web page or a library that imports the package can be released, and a library can be published, whichever calls it makes and whatever type of value it stores. The scripts in test/ try every call on several types, and also try `must terminate` and claims of the importer's own that rely on these. One that says `must not panic` can't change a row or a group, because of the limits above.

The tests also compare every call with a plain list of cells (tests/model.tests), and run a million values and a read at the limit through built programs (test/large.stet and test/large_group.stet). Time and total memory are only measured.
