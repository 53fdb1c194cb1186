// A group of rows that number their writes together, so that an origin means the same in them all.

part of cells

pub type Group<T: Owned> {
  // A sorted map gives back the memory of entries that are removed, which a Map doesn't.
  rows: SortedMap<Int, Row<T>>,
  next_row: Int,
  // A row's own count falls behind these, and catches up only when that row is given new cells. So
  // a write needn't visit the other rows.
  write_count: Int,
  writes: ProofOnly<List<Frozen<runs.Write<T>>>>,
}

// This isn't a case of RangeError, since programs that use a row on its own may match all of those.
pub data MissingRow { row: Int }

MissingRow is Shown {
  fn text(self) -> Text { "there is no row {@row}" }
}

// The `size` cells from `offset` on.
pub data Range { offset: Int, size: Int }

// Returns a group that has no rows.
pub fn Group.new() -> Group<T> {
  Group { rows: SortedMap.new(), next_row: 0, write_count: 0, writes: proof_only([]) }
}

// Adds an empty row, and returns its number.
pub fn Group.add_row(edit self) -> Int { @add(Row.new()) }

// Adds a row that holds the same cells as `row`, and returns its number.
pub fn Group.branch(edit self, row: Int) -> Int fails MissingRow { @add(copy @find(row)) }

// Removes a row. Its number is never used again.
pub fn Group.drop_row(edit self, row: Int) fails MissingRow {
  if @rows.remove(row) is none { fail MissingRow { row } }
}

// Does `Row.write` in one of the rows.
pub fn Group.write(edit self, row: Int, offset: Int, width: Int, take value: T)
    fails MissingRow | RangeError {
  @fill(row, offset, width, value, width)
}

// Does `Row.fill` in one of the rows.
pub fn Group.fill(edit self, row: Int, offset: Int, size: Int, take value: T, width: Int = 1)
    fails MissingRow | RangeError {
  edit changed = @rows.get(row) else fail MissingRow { row }
  changed.runs.catch_up(@write_count, @writes)
  changed.fill(offset, size, value, width)
  @write_count = changed.runs.write_count
  @writes = changed.runs.writes
}

// Makes the `size` cells from `target` on in `target_row` hold what those from `source` on in
// `source_row` hold now, gaps included. The rows may be the same, and the ranges may overlap.
pub fn Group.copy_range(
  edit self,
  source_row: Int,
  source: Int,
  target_row: Int,
  target: Int,
  size: Int,
) fails MissingRow | RangeError {
  original = @find(source_row)
  _ = @find(target_row)  // A missing row comes before a bad range.
  last = last_cell(source, size) else return
  target_last = last_cell(target, size) else return
  copies = original.runs.copies_of(source, last, target)

  edit changed = @rows.get(target_row) else fail MissingRow { row: target_row }
  changed.runs.catch_up(@write_count, @writes)
  changed.runs.paste(copies, target, target_last)
}

// Does `Row.erase` in one of the rows.
pub fn Group.erase(edit self, row: Int, offset: Int, size: Int) fails MissingRow | RangeError {
  edit changed = @rows.get(row) else fail MissingRow { row }
  changed.erase(offset, size)
}

// Does `Row.read` in one of the rows.
pub fn Group.read(self, row: Int, offset: Int, size: Int) -> Reading<T>
    fails MissingRow | RangeError {
  @find(row).read(offset, size)
}

// Does `Row.first_piece` in one of the rows.
pub fn Group.first_piece(self, row: Int, offset: Int, size: Int) -> Piece<T>?
    fails MissingRow | RangeError {
  @find(row).first_piece(offset, size)
}

// Returns the parts of a range where two rows disagree, in order. Each is as long as it can be.
// Rows agree at an offset if both have a gap there, or both hold the same cell of the same write.
pub fn Group.compare(self, first_row: Int, second_row: Int, offset: Int, size: Int) -> List<Range>
    fails MissingRow | RangeError {
  first = @find(first_row)
  second = @find(second_row)
  last = last_cell(offset, size) else return []
  spans = first.runs.differences(second.runs, offset, last)
  spans.map(span => Range { offset: span.first, size: span.last - span.first + 1 })
}

// Leaves `target_row` with just the cells where it agrees with `source_row`, at every offset, as
// where two branches meet. Returns whether any of its cells changed.
pub fn Group.join(edit self, source_row: Int, target_row: Int) -> Bool fails MissingRow {
  target = @find(target_row)
  source = @find(source_row)
  spans = target.runs.differences(source.runs, Int.min_value(), Int.max_value())

  edit changed = @rows.get(target_row) else fail MissingRow { row: target_row }
  changed.runs.erase_all(spans)
}

fn Group.find(self, row: Int) -> read Row<T> fails MissingRow {
  @rows.get(row) else fail MissingRow { row }
}

fn Group.add(edit self, take row: Row<T>) -> Int {
  number = @next_row
  @next_row = number.checked_add(1) else out_of_row_numbers()
  _ = @rows.put(number, row)
  number
}

fn out_of_row_numbers() -> never { panic("a group has run out of numbers for its rows") }
