// Checks that a value takes room once, when it's stored, and that no later call depends on its
// size.
import ../cells { Group, Row }
import ./helpers { Cost, cost_of }

type Offset = Int where 0 <= it < 12
type Count = Int where 1 <= it <= 6
type RowNumber = Int where 0 <= it < 3

// A call on the row that's on its own if it names none, and otherwise on the group.
type Step =
  | write(RowNumber?, Offset, Count)
  | fill(RowNumber?, Offset, Count, Count)
  | erase(RowNumber?, Offset, Count)
  | read(RowNumber?, Offset, Count)
  | first_piece(RowNumber?, Offset, Count)
  | copy_within(Offset, Offset, Count)
  | copy_between(RowNumber, Offset, RowNumber, Offset, Count)
  | compare(RowNumber, RowNumber)
  | join(RowNumber, RowNumber)
  | add_row
  | branch(RowNumber)
  | drop_row(RowNumber)
  | hand_over
  | hand_over_copy
  | copy_everything

type Memory<T: Owned> { row: Row<T>, group: Group<T>, earlier: List<(Row<T>, Group<T>)> }

fn Memory.apply<T: Owned + Copy>(edit self, step: Step, value: T) {
  match step {
    :write(none, offset, width) => @row.write(offset, width, value)
    :write(some(row), offset, width) => @group.write(row, offset, width, value)
    :fill(none, offset, size, width) => @row.fill(offset, size, value, width)
    :fill(some(row), offset, size, width) => @group.fill(row, offset, size, value, width)
    :erase(none, offset, size) => @row.erase(offset, size)
    :erase(some(row), offset, size) => @group.erase(row, offset, size)
    :read(none, offset, size) => _ = @row.read(offset, size)
    :read(some(row), offset, size) => _ = @group.read(row, offset, size)
    :first_piece(none, offset, size) => _ = @row.first_piece(offset, size)
    :first_piece(some(row), offset, size) => _ = @group.first_piece(row, offset, size)
    :copy_within(source, target, size) => @row.copy_range(source, target, size)
    :copy_between(source_row, source, target_row, target, size) =>
      @group.copy_range(source_row, source, target_row, target, size)
    :compare(first, second) => _ = @group.compare(first, second, 0, 18)
    :join(source_row, target_row) => _ = @group.join(source_row, target_row)
    :add_row => _ = @group.add_row()
    :branch(row) => _ = @group.branch(row)
    :drop_row(row) => @group.drop_row(row)
    :hand_over => _ = @group.adopt_row(replace(edit @row, Row.new()))
    :hand_over_copy => _ = @group.adopt_row(copy @row)
    :copy_everything => @earlier.push((copy @row, copy @group))
  }
}

// Returns what each step costs, starting with a value in the row and one in the group's row 0.
fn costs_of<T: Owned + Copy>(steps: [Step], value: T) -> List<Cost> {
  var memory = Memory<T> { row: Row.new(), group: Group.new(), earlier: [] }
  memory.row.write(0, 8, value)
  memory.group.write(memory.group.add_row(), 0, 8, value)
  steps.map(step => cost_of(() => memory.apply(step, value) catch cells.MissingRow(_) {}))
}

const small_size = 256
const large_size = 4096

fn expect_room_once(steps: [Step], small_costs: [Cost], large_costs: [Cost]) {
  for i, step in steps {
    if step is :write(_, _, _) | :fill(_, _, _, _) {
      expect large_costs[i].bytes - small_costs[i].bytes <= large_size - small_size
    } else {
      expect large_costs[i] == small_costs[i]
    }
  }
}

test "only storing a value costs more for a larger array" (steps: List<Step>) {
  small = costs_of(steps, [u8(0); small_size])
  expect_room_once(steps, small, costs_of(steps, [u8(0); large_size]))
}

test "only storing a value costs more for a longer list" (steps: List<Step>) {
  small = costs_of(steps, List.filled(small_size, u8(0)))
  expect_room_once(steps, small, costs_of(steps, List.filled(large_size, u8(0))))
}
