// A plain list that has an entry for each cell, for row_model.tests and group_model.tests to
// compare the package with. It's written from the spec, and uses none of the package's code.
import ../cells { Piece, Range, Reading }

pub const cell_count = 24

// The model's first cell is at one of these offsets, so that both ends of the row are covered.
pub const bases = [-12, Int.min_value(), Int.max_value() - (cell_count - 1)]

pub type Offset = Int where 0 <= it < cell_count
pub type Width = Int where 1 <= it <= 8

// Cuts a size down, so that a range which starts at `offset` fits in the model.
pub fn fitted(offset: Int, size: Int) -> Int { min(size, cell_count - offset) }

data Cell { value: Bool, width: Int, index: Int, write: Int, repetition: Int }
data ModelPiece { offset: Int, size: Int, first_cell: Cell? }
pub type Model { cells: List<Cell?> }

pub fn Model.new() -> Model { Model { cells: List.filled(cell_count, none) } }

// The count of writes is the caller's, since the rows of a group share one.
pub fn Model.fill(
  edit self,
  offset: Int,
  size: Int,
  value: Bool,
  width: Int,
  edit write_count: Int,
) {
  if size == 0 { return }

  var cell = Cell { value, width, index: 0, write: write_count, repetition: 0 }
  for at in offset..offset + size {
    @cells[at] = cell
    cell.index += 1
    if cell.index == width {
      cell = Cell { ..cell, index: 0, repetition: cell.repetition + 1 }
    }
  }

  write_count += 1
}

// For a copy within one row, `original` is that row as it was before.
pub fn Model.copy_from(edit self, original: Model, source: Int, target: Int, size: Int) {
  for i in 0..size { @cells[target + i] = original.cells[source + i] }
}

pub fn Model.erase(edit self, offset: Int, size: Int) {
  for at in offset..offset + size { @cells[at] = none }
}

// Keeps the cells where two rows agree, and returns whether any changed.
pub fn Model.join(edit self, other: Model) -> Bool {
  before = copy @cells
  for at in 0..cell_count {
    if @cells[at] != other.cells[at] { @cells[at] = none }
  }

  @cells != before
}

// The same cells, with a new number for each write that they come from.
pub fn Model.renumbered(self, edit write_count: Int) -> Model {
  var renumbered = Model.new(), seen = List<Int>()
  for at in 0..cell_count {
    cell = @cells[at] else continue
    seen.push_unique(cell.write)
    rank = seen.find(cell.write) else panic("that write has been seen")
    renumbered.cells[at] = Cell { ..cell, write: write_count + rank }
  }

  write_count += seen.size
  renumbered
}

pub fn Model.differences(self, other: Model, offset: Int, size: Int) -> List<Range> {
  var ranges = List<Range>()
  for at in offset..offset + size {
    if @cells[at] == other.cells[at] { continue }
    if at > offset and @cells[at - 1] != other.cells[at - 1] {
      ranges[ranges.size - 1].size += 1
    } else {
      ranges.push(Range { offset: at, size: 1 })
    }
  }

  ranges
}

pub fn Model.piece_count(self) -> Int { @pieces(0, cell_count).size }

fn Model.pieces(self, offset: Int, size: Int) -> List<ModelPiece> {
  var pieces = List<ModelPiece>()
  for at in offset..offset + size {
    if at > offset
        and @cells[at] == @cells[at - 1].map(cell => Cell { ..cell, index: cell.index + 1 }) {
      pieces[pieces.size - 1].size += 1
    } else {
      pieces.push(ModelPiece { offset: at, size: 1, first_cell: @cells[at] })
    }
  }

  pieces
}

fn Model.whole(self, offset: Int, size: Int) -> Bool? {
  first = try @cells[offset]
  if first.width != size { return none }
  for index in 0..size {
    if @cells[offset + index] != (Cell { ..first, index }) { return none }
  }

  first.value
}

fn as_model_piece(piece: Piece<Bool>, base: Int) -> ModelPiece {
  first_cell = piece.fragment.map(fragment => Cell {
    value: fragment.value,
    width: fragment.width,
    index: fragment.start,
    write: fragment.origin.write,
    repetition: fragment.origin.repetition,
  })

  ModelPiece { offset: piece.offset - base, size: piece.size, first_cell }
}

// Whether these are the right first piece and the right reading for a range.
pub fn Model.matches(
  self,
  first: Piece<Bool>?,
  reading: Reading<Bool>,
  base: Int,
  offset: Int,
  size: Int,
) -> Bool {
  expected = @pieces(offset, size)
  if first.map(piece => as_model_piece(piece, base)) != expected.first() { return false }

  match reading {
    :whole(value) => @whole(offset, size) == value
    :pieces(pieces) =>
      @whole(offset, size) is none and pieces.map(piece => as_model_piece(piece, base)) == expected
  }
}
