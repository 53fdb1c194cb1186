// A row of cells that stores values which span several cells, and remembers which fragments of them
// survive when they're partly overwritten or copied.
//
// Every Int is the offset of a cell, and a range is an offset and a size. group.stet keeps several
// rows together.

pub module

part group

// An importer's release proves the package's guards again for its own types, and has fewer facts
// than `stet prove` has here. It doesn't use our `proved require` lines, and in a page or a library
// it doesn't use a helper's claims either. So in every module:
// - A guard has to follow from plain `require` lines, types and the conditions above it, even if
//   that means testing something that's always true.
// - A helper is `inline` if a guard depends on its result.
// - A function that has a `proved require` is private or `internal`. If it were `pub`, each
//   importer's release would redo the proofs of its callers, and might give up on them.
// Only the scripts test/release_*.sh notice when one of these rules is broken.
must only panic explicitly

import sorted { SortedMap }
import ./runs { Runs }
import ./writes { Numbering }

// The most pieces that `read` lists. A fill has a piece for each repetition, so without a limit a
// read of a row that stores almost nothing could use up all memory.
pub const max_pieces = 4_194_304

// The row never compares or copies a value, so T can be any type that holds no borrows. But values
// are kept in a Frozen, which can't hold one that has a cleanup or must be finished.
pub type Row<T: Owned> { runs: Runs<T> }

// What a range holds. It borrows its values from the row.
pub type Reading<T: Owned> =
  // The range is exactly one value, with all of its cells in order.
  | whole(read T)
  // Anything else, in order of offset. Each piece is as long as it can be.
  | pieces(List<Piece<T>>)

// Some neighboring cells, which hold a fragment of a value, or else are a gap.
pub data Piece<T: Owned> { offset: Int, size: Int, fragment: Fragment<T>? }

// A place in a value that's `width` cells wide. `start` is which of those cells the piece begins
// with, counting from 0.
pub data Fragment<T: Owned> { value: read T, width: Int, start: Int, origin: Origin }

// Says which write a fragment came from, since two writes may store equal values. A row on its own,
// or a whole group, numbers its writes and fills from 0, and each fill numbers its repetitions
// from 0. When a group adopts a row, the writes that are left in it take the group's next numbers,
// in order of their lowest cells.
pub data Origin { write: Int, repetition: Int }

pub type RangeError =
  | negative_size(Int)
  | bad_width(Int)
  | past_end(Int, Int)
  | too_many_pieces(Int, Int)

RangeError is Shown {
  fn text(self) -> Text {
    match self {
      :negative_size(size) => "a range can't have {size} cells"
      :bad_width(width) => "a value can't be {width} cells wide"
      :past_end(offset, size) => "{size} cells from offset {offset} go past the end of the row"
      :too_many_pieces(offset, size) =>
        "{size} cells from offset {offset} have more than {max_pieces} pieces"
    }
  }
}

// Returns a row in which nothing has been written.
pub fn Row.new() -> Row<T> {
  claim result.write_count() == 0 and every at: Int { result.cell(at) is none }

  Row { runs: Runs.new() }
}

// Stores a value in the `width` cells from `offset` on.
pub fn Row.write(edit self, offset: Int, width: Int, take value: T) fails RangeError {
  claim terminates
  claim succeeds == (width >= 1 and fits(offset, width))
  claim if fails {
    if width < 1 { fails :bad_width(width) } else { fails :past_end(offset, width) }
  }

  claim if fails {
    identical(self, old self)
  } else {
    @write_count() == (old self).write_count() + 1
  }

  claim if succeeds { @agrees_outside(old self, offset, width) }
  claim if succeeds {
    every index in 0..width {
      identical(
        @cell(offset + index),
        some(Cell {
          value: old value,
          width,
          index,
          write: (old self).write_count(),
          repetition: 0,
        }),
      )
    }
  }

  @fill(offset, width, value, width)
}

// Repeats a value that's `width` cells wide across a range, and cuts the last repetition short if
// it doesn't fit. Each repetition counts as a separate write, but the value is stored only once.
pub fn Row.fill(edit self, offset: Int, size: Int, take value: T, width: Int = 1) fails RangeError {
  claim terminates
  claim succeeds == (width >= 1 and fits(offset, size))
  claim if width < 1 { fails :bad_width(width) }
  claim if width >= 1 and fails error { error.is_about(offset, size) }
  claim if fails or size == 0 {
    identical(self, old self)
  } else {
    @write_count() == (old self).write_count() + 1
  }

  claim if succeeds { @agrees_outside(old self, offset, size) }
  claim if succeeds {
    every at in offset..offset + size {
      identical(
        @cell(at),
        some(Cell {
          value: old value,
          width,
          index: (at - offset) % width,
          write: (old self).write_count(),
          repetition: (at - offset) / width,
        }),
      )
    }
  }

  last = last_cell_to_fill(offset, size, width) else return
  @runs.fill(offset, last, value, width)
}

// Makes the `size` cells from `target` on hold what those from `source` on hold now, gaps included.
// The two ranges may overlap.
pub fn Row.copy_range(edit self, source: Int, target: Int, size: Int) fails RangeError {
  claim terminates
  claim succeeds == (fits(source, size) and fits(target, size))
  claim if fails error {
    error.is_about(if fits(source, size) { target } else { source }, size)
  }

  claim if fails { identical(self, old self) } else { @write_count() == (old self).write_count() }
  claim if succeeds { @agrees_outside(old self, target, size) }
  claim if succeeds {
    every at in target..target + size {
      identical(@cell(at), (old self).cell(source + (at - target)))
    }
  }

  last = last_cell(source, size) else return
  _ = last_cell(target, size)  // The target has to be inside the row too.
  @runs.copy_range(source, last, target)
}

// Turns a range into a gap, as if it had never been written.
pub fn Row.erase(edit self, offset: Int, size: Int) fails RangeError {
  claim terminates
  claim succeeds == fits(offset, size)
  claim if fails error { error.is_about(offset, size) }
  claim if fails { identical(self, old self) } else { @write_count() == (old self).write_count() }
  claim if succeeds { @agrees_outside(old self, offset, size) }
  claim if succeeds {
    every at in offset..offset + size { @cell(at) is none }
  }

  last = last_cell(offset, size) else return
  @runs.erase(offset, last)
}

// Returns the value that a range holds, or else its fragments and gaps. It fails if there are more
// than `max_pieces` of those, and `first_piece` can then step through them.
pub fn Row.read(self, offset: Int, size: Int) -> Reading<T> fails RangeError {
  claim terminates
  claim never panics
  claim succeeds == (fits(offset, size) and @piece_count(offset, size) <= max_pieces)
  claim if fits(offset, size) and (size <= max_pieces or @holds_whole(offset, size)) { succeeds }
  claim if fails error {
    if fits(offset, size) {
      fails :too_many_pieces(offset, size)
    } else {
      error.is_about(offset, size)
    }
  }

  claim if succeeds { (result is :whole(_)) == @holds_whole(offset, size) }
  claim if succeeds and result is :whole(value) {
    @cell(offset) is some(cell) and identical(cell.value, value)
  }

  claim if succeeds and result is :pieces(found) { found.size <= max_pieces }
  claim if succeeds and result is :pieces(found) { found.size == @piece_count(offset, size) }
  claim if succeeds and result is :pieces(found) { covers_exactly(found, offset, size) }
  claim if succeeds and result is :pieces(found) {
    every piece in found { @holds(piece) and @is_longest(piece, offset + size) }
  }

  var pieces = List<Piece<T>>()
  last = last_cell(offset, size) else return :pieces(pieces)

  var piece = @piece_from(offset, last)
  proof piece_counts_once(self, offset, piece, piece.size)
  if piece.size == size and piece.whole() is some(value) { return :whole(value) }

  var done = piece.size
  pieces.push(piece)
  while done < size {
    // The pieces so far are the answer for the first `done` cells.
    invariant 0 < done <= size and covers_exactly(pieces, offset, done)
    invariant pieces.size == @piece_count(offset, done) and pieces.size <= max_pieces
    invariant done == size or not @continues_at(offset + done)
    decreases size - done

    if pieces.size == max_pieces {
      proof more_cells_have_no_fewer_pieces(self, offset, done + 1, size)
      fail RangeError.too_many_pieces(offset, size)
    }

    piece = @piece_from(offset + done, last)
    proof piece_counts_once(self, offset, piece, piece.size)
    done += piece.size
    pieces.push(piece)
  }

  :pieces(pieces)
}

// Returns the first of a range's pieces, or none if the range is empty. Use it to step through a
// range that has too many pieces to list, as a large fill does.
pub fn Row.first_piece(self, offset: Int, size: Int) -> Piece<T>? fails RangeError {
  claim terminates
  claim never panics
  claim succeeds == fits(offset, size)
  claim if fails error { error.is_about(offset, size) }
  claim if succeeds { (result is none) == (size == 0) }
  claim if succeeds and result is some(piece) {
    piece.offset == offset
      and 1 <= piece.size <= size
      and @holds(piece)
      and @is_longest(piece, offset + size)
  }

  @piece_from(offset, try last_cell(offset, size))
}

// Returns the value if this piece is all of it, as a piece of a longer range may be.
pub fn Piece.whole(self) -> read T? {
  fragment = try @fragment
  if fragment.start == 0 and @size == fragment.width { fragment.value } else { none }
}

// Returns the longest piece that starts at `first` and doesn't go beyond `last`.
inline fn Row.piece_from(self, first: Int, last: Int) -> Piece<T> {
  require runs.is_range(first, last)
  claim result.offset == first and 1 <= result.size <= last - first + 1
  claim @holds(result)
  claim @is_longest(result, last + 1)

  size = last - first + 1
  run = @runs.first_in(first, last) else return Piece { offset: first, size, fragment: none }
  if run.first > first {
    return Piece { offset: first, size: run.first - first, fragment: none }
  }

  width = run.write.width
  position = run.position + (first - run.first)
  start = position % width
  origin = Origin { write: run.write.number, repetition: position / width }
  Piece {
    offset: first,
    size: min(min(run.last, last) - first + 1, width - start),
    fragment: Fragment { value: run.write.stored(), width, start, origin },
  }
}

// Checks a caller's range, and returns its last cell, or none if it's empty.
fn last_cell(offset: Int, size: Int) -> Int? fails RangeError {
  if size < 0 { fail RangeError.negative_size(size) }
  if size == 0 { return none }

  offset.checked_add(size - 1) else fail RangeError.past_end(offset, size)
}

// Like `last_cell`, but checks a fill's width first.
fn last_cell_to_fill(offset: Int, size: Int, width: Int) -> Int? fails RangeError {
  if width < 1 { fail RangeError.bad_width(width) }

  last_cell(offset, size)
}

// The claims above describe the row a cell at a time, in these terms.

// One cell of a value. `index` says which, and `write` and `repetition` are the value's Origin.
pub spec data Cell<T: Owned> { value: T, width: Int, index: Int, write: Int, repetition: Int }

// What the cell at offset `at` holds, or none if it's in a gap.
pub spec fn Row.cell(self, at: Int) -> Cell<T>? {
  // A new write's number is one that no cell has.
  claim if result is some(cell) { cell.write < @write_count() }
  claim if result is some(cell) { 0 <= cell.index < cell.width }

  held = @runs.cell(at) else return none
  write = @runs.numbering.writes[held.write]
  some(Cell {
    value: write.stored(),
    width: write.width,
    index: held.position % write.width,
    write: held.write,
    repetition: held.position / write.width,
  })
}

pub spec fn Row.write_count(self) -> Int { @runs.numbering.count }

// Whether a range is inside the row.
pub spec fn fits(offset: Int, size: Int) -> Bool {
  size >= 0 and offset + size - 1 <= Int.max_value()
}

// Whether this error says why a range isn't inside the row.
pub spec fn RangeError.is_about(self, offset: Int, size: Int) -> Bool {
  match self {
    :negative_size(given) => given == size and size < 0
    :past_end(start, given) =>
      start == offset and given == size and size > 0 and not fits(offset, size)
    :bad_width(_) | :too_many_pieces(_, _) => false
  }
}

pub spec fn Row.agrees_outside(self, other: Row<T>, offset: Int, size: Int) -> Bool {
  every at: Int {
    offset <= at < offset + size or identical(@cell(at), other.cell(at))
  }
}

// What this piece says is at offset `at`, or would say if it reached that far.
pub spec fn Piece.cell(self, at: Int) -> Cell<T>? {
  fragment = @fragment else return none
  some(Cell {
    value: fragment.value,
    width: fragment.width,
    index: fragment.start + (at - @offset),
    write: fragment.origin.write,
    repetition: fragment.origin.repetition,
  })
}

// Whether a piece is right about each of its cells.
pub spec fn Row.holds(self, piece: Piece<T>) -> Bool {
  every at in piece.offset..piece.offset + piece.size { identical(@cell(at), piece.cell(at)) }
}

// Whether a piece stops only at `end`, or at a cell that it would be wrong about.
pub spec fn Row.is_longest(self, piece: Piece<T>, end: Int) -> Bool {
  next = piece.offset + piece.size
  next == end or not identical(@cell(next), piece.cell(next))
}

// How many pieces a range has. One begins at its first cell, and at each cell that doesn't continue
// the one before it.
pub spec fn Row.piece_count(self, offset: Int, size: Int) -> Int {
  decreases size
  claim min(size, 1) <= result <= max(size, 0)

  if size <= 1 { return max(size, 0) }
  @piece_count(offset, size - 1) + if @continues_at(offset + size - 1) { 0 } else { 1 }
}

// Whether the cell at `at` and the one before it are both in a gap, or are consecutive cells of one
// value.
pub spec fn Row.continues_at(self, at: Int) -> Bool {
  before = @cell(at - 1) else return @cell(at) is none
  identical(@cell(at), some(Cell { ..before, index: before.index + 1 }))
}

// Whether a range has all the cells of one value, from the same write and in order, and no others.
pub spec fn Row.holds_whole(self, offset: Int, size: Int) -> Bool {
  first = @cell(offset) else return false
  first.width == size and every at in offset..offset + size {
    @cell(at) is some(cell)
      and cell.write == first.write
      and cell.repetition == first.repetition
      and cell.index == at - offset
  }
}

// Whether the pieces go from one end of a range to the other, with no hole, overlap or empty piece.
pub spec fn covers_exactly<T: Owned>(pieces: [Piece<T>], offset: Int, size: Int) -> Bool {
  last = pieces.last() else return size == 0
  pieces[0].offset == offset
    and last.offset + last.size == offset + size
    and (every piece in pieces { piece.size >= 1 })
    and every i in 1..pieces.size {
      pieces[i].offset == pieces[i - 1].offset + pieces[i - 1].size
    }
}

// A range from `offset` gains just one piece by taking in the first `size` cells of the next.
proof fn piece_counts_once<T: Owned>(row: Row<T>, offset: Int, piece: Piece<T>, size: Int) {
  require row.holds(piece) and 1 <= size <= piece.size
  require piece.offset == offset or (piece.offset > offset and not row.continues_at(piece.offset))
  claim row.piece_count(offset, piece.offset - offset + size)
    == row.piece_count(offset, piece.offset - offset) + 1
  decreases size

  if size > 1 { piece_counts_once(row, offset, piece, size - 1) }
}

proof fn more_cells_have_no_fewer_pieces<T: Owned>(row: Row<T>, offset: Int, few: Int, many: Int) {
  require 0 <= few <= many
  claim row.piece_count(offset, few) <= row.piece_count(offset, many)
}
