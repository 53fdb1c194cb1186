// A group of rows that number their writes together, so that an origin means the same in them all.

part of cells

pub type Group<T: Owned> {
  // A sorted map gives back the memory of entries that are removed, which a Map doesn't.
  rows: SortedMap<Int, Row<T>>,
  next_row: Int,
  // A call that gives a row new cells passes this to it. The other rows keep an earlier numbering,
  // so a write needn't visit them.
  numbering: Numbering<T>,
}
  claim @rows.is_valid() and @next_row >= 0
  claim every entry in @rows.entries() {
    0 <= entry.key < @next_row and @numbering.extends(entry.value.runs.numbering)
  }

// This isn't a case of RangeError, since programs that use a row on its own may match all of those.
pub data MissingRow { row: Int }

MissingRow is Shown {
  fn text(self) -> Text { "there is no row {@row}" }
}

// The `size` cells from `offset` on.
pub data Range { offset: Int, size: Int }

// Returns a group that has no rows.
pub fn Group.new() -> Group<T> {
  claim result.rows_added() == 0 and result.write_count() == 0
  claim every row: Int { not result.has(row) }

  Group { rows: SortedMap.new(), next_row: 0, numbering: Numbering.new() }
}

// Adds an empty row, and returns its number.
pub fn Group.add_row(edit self) -> Int {
  claim @has_one_more_row(old self, result) and @write_count() == (old self).write_count()
  claim every at: Int { @cell(result, at) is none }

  @add(Row.new())
}

// Adds a row that was on its own, and returns its number. Its writes get origins that are new to
// the group, even if a copy of it was handed over before.
pub fn Group.adopt_row(edit self, take row: Row<T>) -> Int {
  claim terminates
  claim @has_one_more_row(old self, result) and @write_count() >= (old self).write_count()
  claim @row(result).is_renumbering_of(old row)
  claim every at: Int {
    if @cell(result, at) is some(cell) { cell.write >= (old self).write_count() }
  }

  adopted = Row { runs: row.runs.renumbered(edit @numbering) }
  @add(adopted)
}

// Adds a row that holds the same cells as `row`, and returns its number.
pub fn Group.branch(edit self, row: Int) -> Int fails MissingRow {
  claim if (old self).has(row) { succeeds } else { fails MissingRow { row } }
  claim if fails { identical(self, old self) } else { @has_one_more_row(old self, result) }
  claim @write_count() == (old self).write_count()
  claim if succeeds {
    every at: Int { identical(@cell(result, at), (old self).cell(row, at)) }
  }

  @add(copy @find(row))
}

// Removes a row. Its number is never used again.
pub fn Group.drop_row(edit self, row: Int) fails MissingRow {
  claim if (old self).has(row) { succeeds } else { fails MissingRow { row } }
  claim not @has(row) and @agrees_apart_from(old self, row)
  claim @rows_added() == (old self).rows_added() and @write_count() == (old self).write_count()

  if @rows.remove(row) is none { fail MissingRow { row } }
}

// Does `Row.write` in one of the rows.
pub fn Group.write(edit self, row: Int, offset: Int, width: Int, take value: T)
    fails MissingRow | RangeError {
  claim terminates
  claim succeeds == ((old self).has(row) and width >= 1 and fits(offset, width))
  claim if not (old self).has(row) { fails MissingRow { row } }
  claim if (old self).has(row) and fails {
    if width < 1 { fails :bad_width(width) } else { fails :past_end(offset, width) }
  }

  claim @agrees_outside(old self, row, offset, if succeeds { width } else { 0 })
  claim @write_count() == (old self).write_count() + if succeeds { 1 } else { 0 }
  claim if succeeds {
    every index in 0..width {
      identical(
        @cell(row, offset + index),
        some(Cell {
          value: old value,
          width,
          index,
          write: (old self).write_count(),
          repetition: 0,
        }),
      )
    }
  }

  @fill(row, offset, width, value, width)
}

// Does `Row.fill` in one of the rows.
pub fn Group.fill(edit self, row: Int, offset: Int, size: Int, take value: T, width: Int = 1)
    fails MissingRow | RangeError {
  claim terminates
  claim succeeds == ((old self).has(row) and width >= 1 and fits(offset, size))
  claim if not (old self).has(row) { fails MissingRow { row } }
  claim if (old self).has(row) and width < 1 { fails :bad_width(width) }
  claim if (old self).has(row) and width >= 1 and fails {
    fails RangeError(error) and error.is_about(offset, size)
  }

  claim @agrees_outside(old self, row, offset, if succeeds { size } else { 0 })
  claim @write_count() == (old self).write_count() + if succeeds and size > 0 { 1 } else { 0 }
  claim if succeeds {
    every at in offset..offset + size {
      identical(
        @cell(row, at),
        some(Cell {
          value: old value,
          width,
          index: (at - offset) % width,
          write: (old self).write_count(),
          repetition: (at - offset) / width,
        }),
      )
    }
  }

  edit changed = @find(row)
  last = last_cell_to_fill(offset, size, width) else return
  changed.runs.fill_in_group(edit @numbering, offset, last, value, width)
}

// Makes the `size` cells from `target` on in `target_row` hold what those from `source` on in
// `source_row` hold now, gaps included. The rows may be the same, and the ranges may overlap.
pub fn Group.copy_range(
  edit self,
  source_row: Int,
  source: Int,
  target_row: Int,
  target: Int,
  size: Int,
) fails MissingRow | RangeError {
  spec has_both = (old self).has(source_row) and (old self).has(target_row)

  claim terminates
  claim succeeds == (has_both and fits(source, size) and fits(target, size))
  claim if not has_both {
    fails MissingRow(error) and error.row == (old self).first_missing(source_row, target_row)
  }

  claim if has_both and fails {
    fails RangeError(error)
      and error.is_about(if fits(source, size) { target } else { source }, size)
  }

  claim @agrees_outside(old self, target_row, target, if succeeds { size } else { 0 })
  claim @write_count() == (old self).write_count()
  claim if succeeds {
    every at in target..target + size {
      identical(@cell(target_row, at), (old self).cell(source_row, source + (at - target)))
    }
  }

  original = @find(source_row)
  _ = @find(target_row)  // A missing row comes before a bad range.
  last = last_cell(source, size) else return
  target_last = last_cell(target, size) else return
  copies = original.runs.copies_of(source, last, target)

  edit changed = @find(target_row)
  changed.runs.paste(@numbering, copies, target, target_last)
}

// Does `Row.erase` in one of the rows.
pub fn Group.erase(edit self, row: Int, offset: Int, size: Int) fails MissingRow | RangeError {
  claim terminates
  claim succeeds == ((old self).has(row) and fits(offset, size))
  claim if not (old self).has(row) { fails MissingRow { row } }
  claim if (old self).has(row) and fails {
    fails RangeError(error) and error.is_about(offset, size)
  }

  claim @agrees_outside(old self, row, offset, if succeeds { size } else { 0 })
  claim @write_count() == (old self).write_count()
  claim if succeeds {
    every at in offset..offset + size { @cell(row, at) is none }
  }

  edit changed = @find(row)
  changed.erase(offset, size)
}

// Does `Row.read` in one of the rows.
pub fn Group.read(self, row: Int, offset: Int, size: Int) -> Reading<T>
    fails MissingRow | RangeError {
  claim terminates
  claim never panics
  claim succeeds
    == (@has(row) and fits(offset, size) and @row(row).piece_count(offset, size) <= max_pieces)
  claim if @has(row) and fits(offset, size) {
    if size <= max_pieces or @row(row).holds_whole(offset, size) { succeeds }
  }

  claim if not @has(row) { fails MissingRow { row } }
  claim if @has(row) and fails {
    if fits(offset, size) {
      fails :too_many_pieces(offset, size)
    } else {
      fails RangeError(error) and error.is_about(offset, size)
    }
  }

  claim if succeeds { (result is :whole(_)) == @row(row).holds_whole(offset, size) }
  claim if succeeds and result is :whole(value) {
    @cell(row, offset) is some(cell) and identical(cell.value, value)
  }

  claim if succeeds and result is :pieces(found) {
    found.size == @row(row).piece_count(offset, size)
  }

  claim if succeeds and result is :pieces(found) { covers_exactly(found, offset, size) }
  claim if succeeds and result is :pieces(found) {
    every piece in found {
      @row(row).holds(piece) and @row(row).is_longest(piece, offset + size)
    }
  }

  @find(row).read(offset, size)
}

// Does `Row.first_piece` in one of the rows.
pub fn Group.first_piece(self, row: Int, offset: Int, size: Int) -> Piece<T>?
    fails MissingRow | RangeError {
  claim terminates
  claim never panics
  claim succeeds == (@has(row) and fits(offset, size))
  claim if not @has(row) { fails MissingRow { row } }
  claim if @has(row) and fails { fails RangeError(error) and error.is_about(offset, size) }
  claim if succeeds { (result is none) == (size == 0) }
  claim if succeeds and result is some(piece) {
    piece.offset == offset
      and 1 <= piece.size <= size
      and @row(row).holds(piece)
      and @row(row).is_longest(piece, offset + size)
  }

  @find(row).first_piece(offset, size)
}

// Returns the parts of a range where two rows disagree, in order. Each is as long as it can be.
// Rows agree at an offset if both have a gap there, or both hold the same cell of the same write.
pub fn Group.compare(self, first_row: Int, second_row: Int, offset: Int, size: Int) -> List<Range>
    fails MissingRow | RangeError {
  spec has_both = @has(first_row) and @has(second_row)

  claim terminates
  claim never panics
  claim succeeds == (has_both and fits(offset, size))
  claim if not has_both {
    fails MissingRow(error) and error.row == @first_missing(first_row, second_row)
  }

  claim if has_both and fails { fails RangeError(error) and error.is_about(offset, size) }
  claim if succeeds { are_apart_within(result, offset, size) }
  claim if succeeds {
    every at in offset..offset + size {
      result.any(range => range.covers(at)) == not @agree_at(first_row, second_row, at)
    }
  }

  first = @find(first_row)
  second = @find(second_row)
  last = last_cell(offset, size) else return []
  spans = first.runs.differences(second.runs, offset, last)
  spans.map(span => Range { offset: span.first, size: span.last - span.first + 1 })
}

// Leaves `target_row` with just the cells where it agrees with `source_row`, at every offset, as
// where two branches meet. Returns whether any of its cells changed.
pub fn Group.join(edit self, source_row: Int, target_row: Int) -> Bool fails MissingRow {
  claim terminates
  claim succeeds == ((old self).has(source_row) and (old self).has(target_row))
  claim if fails error {
    error.row == (old self).first_missing(target_row, source_row) and identical(self, old self)
  }

  claim @has_same_rows(old self) and @agrees_apart_from(old self, target_row)
  claim @write_count() == (old self).write_count()
  claim if succeeds {
    every at: Int {
      if (old self).agree_at(target_row, source_row, at) {
        identical(@cell(target_row, at), (old self).cell(target_row, at))
      } else {
        @cell(target_row, at) is none
      }
    }
  }

  claim if succeeds {
    result == any at: Int {
      not identical(@cell(target_row, at), (old self).cell(target_row, at))
    }
  }

  target = @find(target_row)
  source = @find(source_row)
  spans = target.runs.differences(source.runs, Int.min_value(), Int.max_value())

  edit changed = @find(target_row)
  changed.runs.erase_all(spans)
}

// Returns a row, to read or to edit. No row can be edited while another is being read, so a call
// that does both finds its target again once it has finished reading.
fn Group.find(self, row: Int) -> edit Row<T> fails MissingRow {
  @rows.get(row) else fail MissingRow { row }
}

fn Group.add(edit self, take row: Row<T>) -> Int {
  proved require @numbering.extends(row.runs.numbering)
  claim @has_one_more_row(old self, result) and identical(@row(result), old row)
  claim @write_count() == (old self).write_count()

  number = @next_row
  @next_row = number.checked_add(1) else out_of_row_numbers()
  _ = @rows.put(number, row)
  number
}

fn out_of_row_numbers() -> never { panic("a group has run out of numbers for its rows") }

// The claims above describe the group a row at a time, in these terms.

pub spec fn Group.has(self, row: Int) -> Bool { @rows.has(row) }

// The row that has this number, or an empty one if it's missing.
pub spec fn Group.row(self, row: Int) -> Row<T> { @rows.get(row) else Row.new() }

// What a row's cell holds, or none if it's in a gap.
pub spec fn Group.cell(self, row: Int, at: Int) -> Cell<T>? {
  // A new write's number is one that no cell of any row has.
  claim if result is some(cell) { cell.write < @write_count() }

  @row(row).cell(at)
}

// How many rows there have been, including those that were dropped.
pub spec fn Group.rows_added(self) -> Int { @next_row }

pub spec fn Group.write_count(self) -> Int { @numbering.count }

pub spec fn Group.first_missing(self, first_row: Int, second_row: Int) -> Int {
  if @has(first_row) { second_row } else { first_row }
}

// Whether two rows both have a gap at `at`, or both hold the same cell of the same write there.
pub spec fn Group.agree_at(self, first_row: Int, second_row: Int, at: Int) -> Bool {
  first = @cell(first_row, at) else return @cell(second_row, at) is none
  @cell(second_row, at) is some(second)
    and first.write == second.write
    and first.repetition == second.repetition
    and first.index == second.index
}

pub spec fn Group.has_same_rows(self, other: Group<T>) -> Bool {
  @rows_added() == other.rows_added() and every row: Int { @has(row) == other.has(row) }
}

// Whether two groups differ in no row but this one.
pub spec fn Group.agrees_apart_from(self, other: Group<T>, row: Int) -> Bool {
  every number: Int {
    number == row
      or (@has(number) == other.has(number) and identical(@row(number), other.row(number)))
  }
}

// Whether two groups have the same rows, and the same cells outside one range of one row.
pub spec fn Group.agrees_outside(self, other: Group<T>, row: Int, offset: Int, size: Int) -> Bool {
  @has_same_rows(other)
    and @agrees_apart_from(other, row)
    and @row(row).agrees_outside(other.row(row), offset, size)
}

// Whether this is `before` with one more row, which has the next number.
pub spec fn Group.has_one_more_row(self, before: Group<T>, row: Int) -> Bool {
  row == before.rows_added()
    and @rows_added() == row + 1
    and not before.has(row)
    and @has(row)
    and @agrees_apart_from(before, row)
}

// Whether this is `before` with one more row, and no more writes. Our claims spell that out, and
// this name is only kept because an importer's claims may use it.
pub spec fn Group.has_added(self, before: Group<T>, row: Int) -> Bool {
  @has_one_more_row(before, row) and @write_count() == before.write_count()
}

// Whether two rows differ only in the numbers of their writes, so that two cells come from one
// write in this row exactly when they do in the other.
pub spec fn Row.is_renumbering_of(self, other: Row<T>) -> Bool {
  (every at: Int {
    if @cell(at) is some(cell) {
      other.cell(at) is some(original) and identical(cell, Cell { ..original, write: cell.write })
    } else {
      other.cell(at) is none
    }
  })
    and every a: Int {
      every b: Int {
        (@cell(a)?.write == @cell(b)?.write) == (other.cell(a)?.write == other.cell(b)?.write)
      }
    }
}

pub spec fn Range.covers(self, at: Int) -> Bool { @offset <= at < @offset + @size }

// Whether `ranges` are in order and inside one range, and none is empty or touches the next.
pub spec fn are_apart_within(ranges: [Range], offset: Int, size: Int) -> Bool {
  (every range in ranges {
    range.size >= 1 and offset <= range.offset and range.offset + range.size <= offset + size
  }) and every i in 1..ranges.size { ranges[i - 1].offset + ranges[i - 1].size < ranges[i].offset }
}
