// Compares a Row, and each row of a Group, with a plain list that has an entry for each cell. The
// model is written from the spec, and uses none of the package's code.
import random
import ../cells { Group, MissingRow, Range, Row }

const cell_count = 24

// The model's first cell is at one of these offsets, so that both ends of the row are covered.
const bases = [-12, Int.min_value(), Int.max_value() - (cell_count - 1)]

type Offset = Int where 0 <= it < cell_count
type Width = Int where 1 <= it <= 8

// With only two values, different writes often store equal ones.
type Step =
  | write(Offset, Width, Bool)
  | fill(Offset, Offset, Width, Bool)
  | copy_range(Offset, Offset, Offset)
  | erase(Offset, Offset)

data Cell { value: Bool, width: Int, index: Int, write: Int, repetition: Int }
data ModelPiece { offset: Int, size: Int, first_cell: Cell? }
data Model { cells: List<Cell?> = List.filled(cell_count, none), write_count: Int = 0 }

fn Model.fill(edit self, offset: Int, size: Int, value: Bool, width: Int) {
  if size == 0 { return }

  var cell = Cell { value, width, index: 0, write: @write_count, repetition: 0 }
  for at in offset..offset + size {
    @cells[at] = cell
    cell.index += 1
    if cell.index == width {
      cell = Cell { ..cell, index: 0, repetition: cell.repetition + 1 }
    }
  }

  @write_count += 1
}

fn Model.pieces(self, offset: Int, size: Int) -> List<ModelPiece> {
  var pieces = List<ModelPiece>()
  for at in offset..offset + size {
    if at > offset
        and @cells[at] == @cells[at - 1].map(cell => Cell { ..cell, index: cell.index + 1 }) {
      pieces[pieces.size - 1].size += 1
    } else {
      pieces.push(ModelPiece { offset: at, size: 1, first_cell: @cells[at] })
    }
  }

  pieces
}

fn Model.whole(self, offset: Int, size: Int) -> Bool? {
  first = try @cells[offset]
  if first.width != size { return none }
  for index in 0..size {
    if @cells[offset + index] != (Cell { ..first, index }) { return none }
  }

  first.value
}

// Takes a step in both, with its size cut down to fit in the model.
fn apply(step: Step, edit row: Row<Bool>, edit model: Model, base: Int) {
  match step {
    :write(offset, wanted, value) => {
      width = min(wanted, cell_count - offset)
      row.write(base + offset, width, value)
      model.fill(offset, width, value, width)
    }
    :fill(offset, wanted, width, value) => {
      size = min(wanted, cell_count - offset)
      row.fill(base + offset, size, value, width)
      model.fill(offset, size, value, width)
    }
    :copy_range(source, target, wanted) => {
      size = min(wanted, cell_count - max(source, target))
      row.copy_range(base + source, base + target, size)
      before = copy model.cells
      for i in 0..size { model.cells[target + i] = before[source + i] }
    }
    :erase(offset, wanted) => {
      size = min(wanted, cell_count - offset)
      row.erase(base + offset, size)
      for at in offset..offset + size { model.cells[at] = none }
    }
  }
}

fn as_model_piece(piece: cells.Piece<Bool>, base: Int) -> ModelPiece {
  first_cell = piece.fragment.map(fragment => Cell {
    value: fragment.value,
    width: fragment.width,
    index: fragment.start,
    write: fragment.origin.write,
    repetition: fragment.origin.repetition,
  })

  ModelPiece { offset: piece.offset - base, size: piece.size, first_cell }
}

fn reads_agree(row: Row<Bool>, model: Model, base: Int, offset: Int, size: Int) -> Bool {
  first = row.first_piece(base + offset, size)
  model.matches(first, row.read(base + offset, size), base, offset, size)
}

// Whether these are the right first piece and the right reading for a range.
fn Model.matches(
  self,
  first: cells.Piece<Bool>?,
  reading: cells.Reading<Bool>,
  base: Int,
  offset: Int,
  size: Int,
) -> Bool {
  expected = @pieces(offset, size)
  if first.map(piece => as_model_piece(piece, base)) != expected.first() { return false }

  match reading {
    :whole(value) => @whole(offset, size) == value
    :pieces(pieces) =>
      @whole(offset, size) is none and pieces.map(piece => as_model_piece(piece, base)) == expected
  }
}

test "every read agrees with a plain list of cells" (steps: List<Step>) {
  base = each(bases)
  var row = Row<Bool>.new(), model = Model {}
  for step in steps {
    apply(step, edit row, edit model, base)
    expect reads_agree(row, model, base, 0, cell_count)
  }

  for offset in 0..cell_count {
    for size in 0..=cell_count - offset { expect reads_agree(row, model, base, offset, size) }
  }
}

// Generated steps seldom bring fragments back together, so these are mostly short copies that keep
// the alignment of the values.
fn small_step(edit rng: random.Rng, aligned: Int) -> Step {
  source = rng.below(cell_count)
  match rng.below(20) {
    0 => :write(aligned, 4, true)
    1 => :fill(aligned, 8, 4, true)
    2 => :erase(source, 1)
    3 => :copy_range(source, rng.below(cell_count), rng.below(cell_count))
    else => :copy_range(source, aligned + source % 4, 1 + rng.below(3))
  }
}

test "a long series of small copies agrees with a plain list of cells" (seed: u8) {
  base = each(bases)
  var rng = random.new(seed), row = Row<Bool>.new(), model = Model {}
  for _ in 0..100 {
    aligned = rng.below(cell_count / 4) * 4
    apply(small_step(edit rng, aligned), edit row, edit model, base)
    expect reads_agree(row, model, base, 0, cell_count)
      and reads_agree(row, model, base, aligned, 4)
  }
}

// The model is far too small to reach the limit, so a fill beside it supplies the other pieces.
// Each run lists millions, which is why there are so few.
test "a read is refused exactly when it has more than 4,194,304 pieces" {
  var rng = random.new(each(1, 2, 3)), row = Row<Bool>.new(), model = Model {}
  for _ in 0..3 {
    apply(:fill(rng.below(cell_count), 10, 3, true), edit row, edit model, 0)
    apply(:write(rng.below(cell_count), 4, true), edit row, edit model, 0)
    apply(:erase(rng.below(cell_count), 2), edit row, edit model, 0)
    apply(:copy_range(rng.below(cell_count), rng.below(cell_count), 5), edit row, edit model, 0)
  }

  total = each(4_194_304, 4_194_305)
  filled = 2 * (total - model.pieces(0, cell_count).size)
  is_fill_first = each(false, true)
  row.fill(if is_fill_first { -filled } else { cell_count }, filled, true, width: 2)

  offset = if is_fill_first { -filled } else { 0 }
  size = filled + cell_count
  if total > 4_194_304 {
    expect row.read(offset, size) fails :too_many_pieces(offset, size)
  } else {
    expect row.read(offset, size) is :pieces(pieces) and pieces.size == total
  }
}

test "a copy of a row is independent of it" (shared_steps: List<Step>, later_steps: List<Step>) {
  var row = Row<Bool>.new(), model = Model {}
  for step in shared_steps { apply(step, edit row, edit model, 0) }

  var fork = copy row, fork_model = copy model
  for step in later_steps { apply(step, edit fork, edit fork_model, 0) }
  expect reads_agree(row, model, 0, 0, cell_count)
    and reads_agree(fork, fork_model, 0, 0, cell_count)
}

// A step names a row by its number, which may not have been added yet, or may have been dropped.
type RowNumber = Int where 0 <= it < 5

type GroupStep =
  | add_row
  | change_loose_row(Step)
  | adopt_loose_row
  | branch(RowNumber)
  | drop_row(RowNumber)
  | write(RowNumber, Offset, Width, Bool)
  | fill(RowNumber, Offset, Offset, Width, Bool)
  | copy_range(RowNumber, Offset, RowNumber, Offset, Offset)
  | erase(RowNumber, Offset, Offset)
  | compare(RowNumber, RowNumber, Offset, Offset)
  | join(RowNumber, RowNumber)

// A group and its model, which has none for a row that's been dropped. Beside them is a row on its
// own, of which copies are handed over.
type Both {
  group: Group<Bool>,
  rows: List<Model?>,
  write_count: Int = 0,
  base: Int,
  loose_row: Row<Bool> = Row.new(),
  loose_model: Model = Model {},
}

// Starts with two empty rows.
fn Both.new(base: Int) -> Both {
  var group = Group<Bool>.new()
  for _ in 0..2 { _ = group.add_row() }
  Both { group, rows: [Model {}, Model {}], base }
}

fn Both.has(self, row: Int) -> Bool { row < @rows.size and @rows[row] is not none }
fn Both.model(self, row: Int) -> read Model { @rows[row] else panic("that row was dropped") }

// The rows that a step names, starting with the one that its error is about if they're all missing.
fn GroupStep.rows(self) -> List<Int> {
  match self {
    :add_row | :change_loose_row(_) | :adopt_loose_row => []
    :branch(row) | :drop_row(row) => [row]
    :write(row, _, _, _) | :fill(row, _, _, _, _) | :erase(row, _, _) => [row]
    :copy_range(source_row, _, target_row, _, _) => [source_row, target_row]
    :compare(first_row, second_row, _, _) => [first_row, second_row]
    :join(source_row, target_row) => [target_row, source_row]
  }
}

// Takes a step in the group and then in the model, with its size cut down to fit in the model.
fn Both.apply(edit self, step: GroupStep) {
  match step {
    :add_row => {
      expect @group.add_row() == @rows.size
      @rows.push(Model {})
    }
    :change_loose_row(change) => apply(change, edit @loose_row, edit @loose_model, @base)
    :adopt_loose_row => {
      expect @group.adopt_row(copy @loose_row) == @rows.size
      model = @loose_model.numbered_from(@write_count)
      @write_count = model.write_count
      @rows.push(model)
    }
    :branch(row) => {
      number = @group.branch(row)
      expect number == @rows.size
      @rows.push(copy @model(row))
    }
    :drop_row(row) => {
      @group.drop_row(row)
      @rows[row] = none
    }
    :write(row, offset, wanted, value) => {
      width = min(wanted, cell_count - offset)
      @group.write(row, @base + offset, width, value)
      @fill_model(row, offset, width, value, width)
    }
    :fill(row, offset, wanted, width, value) => {
      size = min(wanted, cell_count - offset)
      @group.fill(row, @base + offset, size, value, width)
      @fill_model(row, offset, size, value, width)
    }
    :copy_range(source_row, source, target_row, target, wanted) => {
      size = min(wanted, cell_count - max(source, target))
      @group.copy_range(source_row, @base + source, target_row, @base + target, size)
      var model = copy @model(target_row)
      for i in 0..size {
        model.cells[target + i] = @model(source_row).cells[source + i]
      }

      @rows[target_row] = model
    }
    :erase(row, offset, wanted) => {
      size = min(wanted, cell_count - offset)
      @group.erase(row, @base + offset, size)
      var model = copy @model(row)
      for at in offset..offset + size { model.cells[at] = none }
      @rows[row] = model
    }
    :compare(first_row, second_row, offset, wanted) => {
      size = min(wanted, cell_count - offset)
      ranges = @group.compare(first_row, second_row, @base + offset, size)
      expect ranges.map(range => Range { ..range, offset: range.offset - @base })
        == @model(first_row).differences(@model(second_row), offset, size)
    }
    :join(source_row, target_row) => {
      has_changed = @group.join(source_row, target_row)
      var model = copy @model(target_row)
      for at in 0..cell_count {
        if model.cells[at] != @model(source_row).cells[at] { model.cells[at] = none }
      }

      expect has_changed == (model.cells != @model(target_row).cells)
      @rows[target_row] = model
    }
  }
}

// The same cells, with a new number for each write that they come from.
fn Model.numbered_from(self, first_number: Int) -> Model {
  var model = Model {}, seen = List<Int>()
  for at in 0..cell_count {
    cell = @cells[at] else continue
    seen.push_unique(cell.write)
    rank = seen.find(cell.write) else panic("that write has been seen")
    model.cells[at] = Cell { ..cell, write: first_number + rank }
  }

  model.write_count = first_number + seen.size
  model
}

fn Model.differences(self, other: Model, offset: Int, size: Int) -> List<Range> {
  var ranges = List<Range>()
  for at in offset..offset + size {
    if @cells[at] == other.cells[at] { continue }
    if at > offset and @cells[at - 1] != other.cells[at - 1] {
      ranges[ranges.size - 1].size += 1
    } else {
      ranges.push(Range { offset: at, size: 1 })
    }
  }

  ranges
}

fn Both.fill_model(edit self, row: Int, offset: Int, size: Int, value: Bool, width: Int) {
  var model = Model { cells: @model(row).cells, write_count: @write_count }
  model.fill(offset, size, value, width)
  @write_count = model.write_count
  @rows[row] = model
}

// Takes a step, which has to be refused exactly if it names a missing row, and then reads every
// row.
fn Both.check(edit self, step: GroupStep) {
  if step.rows().first_where(row => not @has(row)) is some(missing) {
    expect @apply(step) fails MissingRow { row: missing }
  } else {
    @apply(step)
  }

  @check_reads(0, cell_count)
  expect reads_agree(@loose_row, @loose_model, @base, 0, cell_count)
}

fn Both.check_reads(self, offset: Int, size: Int) {
  for row in 0..=@rows.size {
    if @has(row) {
      first = @group.first_piece(row, @base + offset, size)
      reading = @group.read(row, @base + offset, size)
      expect @model(row).matches(first, reading, @base, offset, size)
    } else {
      expect @group.read(row, @base + offset, size) fails MissingRow { row }
    }
  }
}

test "every row of a group agrees with a plain list of cells" (steps: List<GroupStep>) {
  var both = Both.new(each(bases))
  for step in steps { both.check(step) }

  for first_row in 0..5 {
    for second_row in 0..5 {
      both.check(:compare(first_row, second_row, 1, cell_count - 1))
    }
  }

  for offset in 0..cell_count {
    for size in 0..=min(8, cell_count - offset) { both.check_reads(offset, size) }
  }
}

// As for a row on its own, these are mostly short copies that keep the alignment of the values.
test "a long series of small copies between rows agrees with plain lists of cells" (seed: u8) {
  var rng = random.new(seed), both = Both.new(each(bases))
  for _ in 0..2 { both.check(:add_row) }
  both.check_small_steps(edit rng, 100)
}

test "rows that are handed over in fragments go on agreeing with plain lists of cells" (seed: u8) {
  var rng = random.new(seed), both = Both.new(each(bases))
  both.check(:fill(0, 0, cell_count - 1, 4, true))
  both.check(:change_loose_row(:fill(0, cell_count - 1, 4, true)))
  for _ in 0..2 {
    for _ in 0..20 {
      aligned = rng.below(cell_count / 4) * 4
      both.apply(:change_loose_row(small_step(edit rng, aligned)))
    }

    both.check(:adopt_loose_row)
  }

  both.check_small_steps(edit rng, 50)
}

// Takes random steps in rows 0 to 3.
fn Both.check_small_steps(edit self, edit rng: random.Rng, count: Int) {
  for _ in 0..count {
    row = rng.below(4)
    other = rng.below(4)
    source = rng.below(cell_count)
    aligned = rng.below(cell_count / 4) * 4
    @check(match rng.below(20) {
      0 => :write(row, aligned, 4, true)
      1 => :fill(row, aligned, 8, 4, true)
      2 => :erase(row, source, 1)
      3 => :copy_range(row, source, other, rng.below(cell_count), rng.below(cell_count))
      4 | 5 => :copy_range(row, source, other, source, cell_count - 1)
      6 => :join(row, other)
      else => :copy_range(row, source, other, aligned + source % 4, 1 + rng.below(3))
    })

    @check_reads(aligned, 4)
    @apply(:compare(row, other, rng.below(4), cell_count - 1 - rng.below(4)))
  }
}
