// Compares a row on its own with the plain list of cells in model.tests.
import random
import ../cells { Row }
import ./model { Model, Offset, Width, bases, cell_count, fitted }

// With only two values, different writes often store equal ones.
pub type Step =
  | write(Offset, Width, Bool)
  | fill(Offset, Offset, Width, Bool)
  | copy_range(Offset, Offset, Offset)
  | erase(Offset, Offset)

// A row and its model, whose first cell is at the row's offset `base`.
pub data ModeledRow {
  base: Int,
  row: Row<Bool> = Row.new(),
  model: Model = Model.new(),
  write_count: Int = 0,
}

// Takes a step in the row and then in the model.
pub fn ModeledRow.apply(edit self, step: Step) {
  match step {
    :write(offset, wanted, value) => {
      width = fitted(offset, wanted)
      @row.write(@base + offset, width, value)
      @model.fill(offset, width, value, width, edit @write_count)
    }
    :fill(offset, wanted, width, value) => {
      size = fitted(offset, wanted)
      @row.fill(@base + offset, size, value, width)
      @model.fill(offset, size, value, width, edit @write_count)
    }
    :copy_range(source, target, wanted) => {
      size = fitted(max(source, target), wanted)
      @row.copy_range(@base + source, @base + target, size)
      @model.copy_from(copy @model, source, target, size)
    }
    :erase(offset, wanted) => {
      size = fitted(offset, wanted)
      @row.erase(@base + offset, size)
      @model.erase(offset, size)
    }
  }
}

pub fn ModeledRow.reads_agree(self, offset: Int, size: Int) -> Bool {
  first = @row.first_piece(@base + offset, size)
  @model.matches(first, @row.read(@base + offset, size), @base, offset, size)
}

// Generated steps seldom bring fragments back together. So small steps store values of 4 cells at
// offsets that this returns, and are mostly short copies that keep that alignment.
pub fn aligned_offset(edit rng: random.Rng) -> Int { rng.below(cell_count / 4) * 4 }

pub fn small_step(edit rng: random.Rng, aligned: Int) -> Step {
  source = rng.below(cell_count)
  match rng.below(20) {
    0 => :write(aligned, 4, true)
    1 => :fill(aligned, 8, 4, true)
    2 => :erase(source, 1)
    3 => :copy_range(source, rng.below(cell_count), rng.below(cell_count))
    else => :copy_range(source, aligned + source % 4, 1 + rng.below(3))
  }
}

test "every read agrees with a plain list of cells" (steps: List<Step>) {
  var modeled = ModeledRow { base: each(bases) }
  for step in steps {
    modeled.apply(step)
    expect modeled.reads_agree(0, cell_count)
  }

  for offset in 0..cell_count {
    for size in 0..=cell_count - offset { expect modeled.reads_agree(offset, size) }
  }
}

test "a long series of small copies agrees with a plain list of cells" (seed: u8) {
  var rng = random.new(seed), modeled = ModeledRow { base: each(bases) }
  for _ in 0..100 {
    aligned = aligned_offset(edit rng)
    modeled.apply(small_step(edit rng, aligned))
    expect modeled.reads_agree(0, cell_count) and modeled.reads_agree(aligned, 4)
  }
}

// The model is far too small to reach the limit, so a fill beside it supplies the other pieces.
// Each run lists millions, which is why there are so few.
test "a read is refused exactly when it has more than 4,194,304 pieces" {
  var rng = random.new(each(1, 2, 3)), modeled = ModeledRow { base: 0 }
  for _ in 0..3 {
    modeled.apply(:fill(rng.below(cell_count), 10, 3, true))
    modeled.apply(:write(rng.below(cell_count), 4, true))
    modeled.apply(:erase(rng.below(cell_count), 2))
    modeled.apply(:copy_range(rng.below(cell_count), rng.below(cell_count), 5))
  }

  total = each(4_194_304, 4_194_305)
  filled = 2 * (total - modeled.model.piece_count())
  is_fill_first = each(false, true)
  edit row = modeled.row
  row.fill(if is_fill_first { -filled } else { cell_count }, filled, true, width: 2)

  offset = if is_fill_first { -filled } else { 0 }
  size = filled + cell_count
  if total > 4_194_304 {
    expect row.read(offset, size) fails :too_many_pieces(offset, size)
  } else {
    expect row.read(offset, size) is :pieces(pieces) and pieces.size == total
  }
}

test "a copy of a row is independent of it" (shared_steps: List<Step>, later_steps: List<Step>) {
  var original = ModeledRow { base: 0 }
  for step in shared_steps { original.apply(step) }

  var fork = copy original
  for step in later_steps { fork.apply(step) }
  expect original.reads_agree(0, cell_count) and fork.reads_agree(0, cell_count)
}
