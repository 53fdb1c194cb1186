// Compares each row of a group with the plain list of cells in model.tests.
import random
import ../cells { Group, MissingRow, Range }
import ./model { Model, Offset, Width, bases, cell_count, fitted }
import ./row_model { ModeledRow, Step, aligned_offset, small_step }

// A step names a row by its number, which may not have been added yet, or may have been dropped.
type RowNumber = Int where 0 <= it < 5

type GroupStep =
  | add_row
  | change_loose_row(Step)
  | adopt_loose_row
  | branch(RowNumber)
  | drop_row(RowNumber)
  | write(RowNumber, Offset, Width, Bool)
  | fill(RowNumber, Offset, Offset, Width, Bool)
  | copy_range(RowNumber, Offset, RowNumber, Offset, Offset)
  | erase(RowNumber, Offset, Offset)
  | compare(RowNumber, RowNumber, Offset, Offset)
  | join(RowNumber, RowNumber)

// The rows that a step names, starting with the one that its error is about if they're all missing.
fn GroupStep.rows(self) -> List<Int> {
  match self {
    :add_row | :change_loose_row(_) | :adopt_loose_row => []
    :branch(row) | :drop_row(row) => [row]
    :write(row, _, _, _) | :fill(row, _, _, _, _) | :erase(row, _, _) => [row]
    :copy_range(source_row, _, target_row, _, _) => [source_row, target_row]
    :compare(first_row, second_row, _, _) => [first_row, second_row]
    :join(source_row, target_row) => [target_row, source_row]
  }
}

// A group, and a model for each row that it has.
type ModeledGroup {
  base: Int,
  group: Group<Bool> = Group.new(),
  models: Map<Int, Model> = Map(),
  rows_added: Int = 0,
  write_count: Int = 0,
  loose: ModeledRow,  // A row on its own, of which copies are handed over.
}

// Starts with two empty rows.
fn ModeledGroup.new(base: Int) -> ModeledGroup {
  var modeled = ModeledGroup { base, loose: ModeledRow { base } }
  for _ in 0..2 { modeled.apply(:add_row) }
  modeled
}

// Takes a step in the group and then in the models.
fn ModeledGroup.apply(edit self, step: GroupStep) {
  match step {
    :add_row => @add_model(@group.add_row(), Model.new())
    :change_loose_row(change) => @loose.apply(change)
    :adopt_loose_row =>
      @add_model(@group.adopt_row(copy @loose.row), @loose.model.renumbered(edit @write_count))
    :branch(row) => @add_model(@group.branch(row), copy @models[row])
    :drop_row(row) => {
      @group.drop_row(row)
      _ = @models.swap_remove(row)
    }
    :write(row, offset, wanted, value) => {
      width = fitted(offset, wanted)
      @group.write(row, @base + offset, width, value)
      @models[row].fill(offset, width, value, width, edit @write_count)
    }
    :fill(row, offset, wanted, width, value) => {
      size = fitted(offset, wanted)
      @group.fill(row, @base + offset, size, value, width)
      @models[row].fill(offset, size, value, width, edit @write_count)
    }
    :copy_range(source_row, source, target_row, target, wanted) => {
      size = fitted(max(source, target), wanted)
      @group.copy_range(source_row, @base + source, target_row, @base + target, size)
      @models[target_row].copy_from(copy @models[source_row], source, target, size)
    }
    :erase(row, offset, wanted) => {
      size = fitted(offset, wanted)
      @group.erase(row, @base + offset, size)
      @models[row].erase(offset, size)
    }
    :compare(first_row, second_row, offset, wanted) => {
      size = fitted(offset, wanted)
      ranges = @group.compare(first_row, second_row, @base + offset, size)
      expect ranges.map(range => Range { ..range, offset: range.offset - @base })
        == @models[first_row].differences(@models[second_row], offset, size)
    }
    :join(source_row, target_row) => {
      has_changed = @group.join(source_row, target_row)
      expect has_changed == @models[target_row].join(copy @models[source_row])
    }
  }
}

// Keeps the model of a row that the group has just added, which has to have the next number.
fn ModeledGroup.add_model(edit self, row: Int, take added: Model) {
  expect row == @rows_added
  @models[row] = added
  @rows_added += 1
}

// Takes a step, which has to be refused exactly if it names a missing row, and then reads every
// row.
fn ModeledGroup.check(edit self, step: GroupStep) {
  if step.rows().first_where(row => not @models.has(row)) is some(missing) {
    expect @apply(step) fails MissingRow { row: missing }
  } else {
    @apply(step)
  }

  @check_reads(0, cell_count)
  expect @loose.reads_agree(0, cell_count)
}

fn ModeledGroup.check_reads(self, offset: Int, size: Int) {
  for row in 0..=@rows_added {
    if @models.get(row) is some(expected) {
      first = @group.first_piece(row, @base + offset, size)
      reading = @group.read(row, @base + offset, size)
      expect expected.matches(first, reading, @base, offset, size)
    } else {
      expect @group.read(row, @base + offset, size) fails MissingRow { row }
    }
  }
}

// Takes random steps in rows 0 to 3. Most are the small steps of a row on its own, and the rest
// make two rows more alike.
fn ModeledGroup.check_small_steps(edit self, edit rng: random.Rng, count: Int) {
  for _ in 0..count {
    row = rng.below(4)
    other = rng.below(4)
    source = rng.below(cell_count)
    aligned = aligned_offset(edit rng)
    @check(match rng.below(20) {
      0 | 1 => :copy_range(row, source, other, source, cell_count - 1)
      2 => :join(row, other)
      else => in_group(small_step(edit rng, aligned), row, other)
    })

    @check_reads(aligned, 4)
    @apply(:compare(row, other, rng.below(4), cell_count - 1 - rng.below(4)))
  }
}

// The same step in `row` of a group, except that a copy goes from there to `other`.
fn in_group(step: Step, row: RowNumber, other: RowNumber) -> GroupStep {
  match step {
    :write(offset, width, value) => :write(row, offset, width, value)
    :fill(offset, size, width, value) => :fill(row, offset, size, width, value)
    :copy_range(source, target, size) => :copy_range(row, source, other, target, size)
    :erase(offset, size) => :erase(row, offset, size)
  }
}

test "every row of a group agrees with a plain list of cells" (steps: List<GroupStep>) {
  var modeled = ModeledGroup.new(each(bases))
  for step in steps { modeled.check(step) }

  for first_row in 0..5 {
    for second_row in 0..5 {
      modeled.check(:compare(first_row, second_row, 1, cell_count - 1))
    }
  }

  for offset in 0..cell_count {
    for size in 0..=min(8, cell_count - offset) { modeled.check_reads(offset, size) }
  }
}

test "a long series of small copies between rows agrees with plain lists of cells" (seed: u8) {
  var rng = random.new(seed), modeled = ModeledGroup.new(each(bases))
  for _ in 0..2 { modeled.check(:add_row) }
  modeled.check_small_steps(edit rng, 120)
}

test "rows that are handed over in fragments go on agreeing with plain lists of cells" (seed: u8) {
  var rng = random.new(seed), modeled = ModeledGroup.new(each(bases))
  modeled.check(:fill(0, 0, cell_count - 1, 4, true))
  modeled.check(:change_loose_row(:fill(0, cell_count - 1, 4, true)))
  for _ in 0..2 {
    for _ in 0..20 {
      aligned = aligned_offset(edit rng)
      modeled.apply(:change_loose_row(small_step(edit rng, aligned)))
    }

    modeled.check(:adopt_loose_row)
  }

  modeled.check_small_steps(edit rng, 60)
}
