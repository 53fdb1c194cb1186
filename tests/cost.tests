// Checks what a call's cost depends on, by counting its steps and the bytes that it allocates.
import ../cells { Group, Row }
import ./helpers { Cost, cost_of }

type Call =
  | write
  | fill
  | copy_apart
  | copy_overlapping
  | copy_gap
  | erase
  | erase_gap
  | read
  | first_piece

// Makes a call whose ranges are within `16 * unit` cells of 0. Only the first half has values.
fn make(call: Call, edit row: Row<Int>, unit: Int) {
  match call {
    :write => row.write(unit, 6 * unit, 9)
    :fill => row.fill(unit, 6 * unit, 9)
    :copy_apart => row.copy_range(unit, 9 * unit, 6 * unit)
    :copy_overlapping => row.copy_range(unit, 2 * unit, 6 * unit)
    :copy_gap => row.copy_range(9 * unit, unit, 6 * unit)
    :erase => row.erase(unit, 6 * unit)
    :erase_gap => row.erase(9 * unit, 6 * unit)
    :read => _ = row.read(unit, 15 * unit)
    :first_piece => _ = row.first_piece(unit, 15 * unit)
  }
}

// Two values and a fill of two repetitions, each `2 * unit` cells wide.
fn sample_row(unit: Int) -> Row<Int> {
  var row = Row<Int>.new()
  row.write(0, 2 * unit, 1)
  row.fill(2 * unit, 4 * unit, 2, width: 2 * unit)
  row.write(6 * unit, 2 * unit, 3)
  row
}

fn cost_in_row(call: Call, take row: Row<Int>, unit: Int) -> Cost {
  cost_of(() => make(call, edit row, unit) catch _ { panic("the call was refused") })
}

test "a call takes as many steps for a huge range as for a small one" {
  call = each(Call.all)
  unit = each(1 << 10, 1 << 58)
  small = cost_in_row(call, sample_row(1), 1).steps
  expect small > 0 and cost_in_row(call, sample_row(unit), unit).steps == small
}

test "a call doesn't visit the values outside its ranges" {
  call = each(Call.all)
  on_each_side = 20_000
  var crowded = sample_row(1)
  for i in 0..on_each_side {
    crowded.write(-1 - i, 1, 0)
    crowded.write(16 + i, 1, 0)
  }

  // Visiting a value takes at least a step.
  expect cost_in_row(call, crowded, 1).steps < on_each_side
}

// A row like the sample, but with a separate value in each cell.
fn fragmented_row(unit: Int) -> Row<Int> {
  var row = Row<Int>.new()
  for at in 0..8 * unit { row.write(at, 1, at) }
  row
}

test "a call's steps grow in proportion to the fragments that it touches" {
  call = each(Call.all)
  few = cost_in_row(call, fragmented_row(250), 250).steps
  many = cost_in_row(call, fragmented_row(2000), 2000).steps

  // That's 8 times the fragments, in a map that takes longer to search. Their square would be 64.
  expect many <= 16 * few
}

test "a refused read costs about what a read at the limit does, however large its range is" {
  var row = Row<Int>.new()
  row.fill(0, Int.max_value(), 0)
  size = each(cells.max_pieces + 1, Int.max_value())
  at_limit = cost_of(() => { expect row.read(0, cells.max_pieces) succeeds })
  refused = cost_of(() => { expect row.read(0, size) fails :too_many_pieces(0, size) })

  // Raising any error, and expecting it, takes about a hundred steps and a hundred bytes.
  expect refused.steps <= at_limit.steps + 1000 and refused.bytes <= at_limit.bytes + 1000
}

// Storing even one fragment may make the sorted map allocate a block, of up to 512 entries.
const block_bytes = 512 * 40

type GroupCall =
  | write
  | erase
  | read
  | first_piece
  | copy_within
  | copy_between
  | compare
  | join
  | join_itself
  | add_row
  | branch
  | drop_row

// Makes a call that names only rows 0 and 1, and whose ranges are within `16 * unit` cells of 0.
fn make_in_group(call: GroupCall, edit group: Group<Int>, unit: Int) {
  match call {
    :write => group.write(0, unit, 6 * unit, 9)
    :erase => group.erase(0, unit, 6 * unit)
    :read => _ = group.read(0, unit, unit)
    :first_piece => _ = group.first_piece(0, unit, 15 * unit)
    :copy_within => group.copy_range(0, unit, 0, 2 * unit, 6 * unit)
    :copy_between => group.copy_range(0, unit, 1, 2 * unit, 6 * unit)
    :compare => _ = group.compare(0, 1, unit, 15 * unit)
    :join => _ = group.join(source_row: 1, target_row: 0)
    :join_itself => _ = group.join(source_row: 0, target_row: 0)
    :add_row => _ = group.add_row()
    :branch => _ = group.branch(0)
    :drop_row => group.drop_row(1)
  }
}

fn cost_in_group(call: GroupCall, take group: Group<Int>, unit: Int) -> Cost {
  cost_of(() => make_in_group(call, edit group, unit) catch _ { panic("the call was refused") })
}

// Two rows that share a fill of `8 * unit` repetitions, and then each overwrite a part of it.
fn sample_group(unit: Int) -> Group<Int> {
  var group = Group<Int>.new()
  group.fill(group.add_row(), 0, 8 * unit, 1)
  _ = group.branch(0)
  group.write(0, unit, 2 * unit, 2)
  group.fill(1, 5 * unit, 2 * unit, 3)
  group
}

test "a call on a group costs the same however many cells and repetitions it covers" {
  call = each(GroupCall.all)
  unit = each(1 << 10, 1 << 58)
  small = cost_in_group(call, sample_group(2), 2)
  expect small.steps > 0 and cost_in_group(call, sample_group(unit), unit) == small
}

test "a call on a group doesn't visit the rows that it doesn't name" {
  call = each(GroupCall.all)
  others = 20_000
  var crowded = sample_group(1)
  for _ in 0..others { _ = crowded.branch(0) }

  // Visiting a row takes at least a step.
  expect cost_in_group(call, crowded, 1).steps < others
}

test "a call on a group's ranges doesn't visit or copy the values outside them" {
  call: GroupCall = each(:write, :erase, :read, :first_piece, :copy_within, :copy_between, :compare)
  on_each_side = 20_000
  var crowded = sample_group(1)
  for row in 0..2 {
    for i in 0..on_each_side {
      crowded.write(row, -1 - i, 1, 0)
      crowded.write(row, 16 + i, 1, 0)
    }
  }

  // A call may split one of the map's blocks, but a copy of a row would take over a megabyte.
  cost = cost_in_group(call, crowded, 1)
  expect cost.steps < on_each_side and cost.bytes < 100_000
}

// Two rows with a separate value in each of `8 * unit` cells, which agree at every other one.
fn fragmented_group(unit: Int) -> Group<Int> {
  var group = Group<Int>.new()
  row = group.add_row()
  for at in 0..8 * unit { group.write(row, at, 1, at) }
  branch = group.branch(row)
  for at in 0..8 * unit by 2 { group.write(branch, at, 1, at) }
  group
}

test "a call on a group costs in proportion to the fragments that it covers" {
  call = each(GroupCall.all)
  few = cost_in_group(call, fragmented_group(250), 250)
  many = cost_in_group(call, fragmented_group(2000), 2000)
  expect many.steps <= 16 * few.steps and many.bytes <= 16 * few.bytes + block_bytes
}

fn cost_of_adopting(take group: Group<Int>, row: Row<Int>) -> Cost {
  cost_of(() => { _ = group.adopt_row(row) })
}

// A fill of `8 * unit` repetitions that has a hole in it.
fn filled_row(unit: Int) -> Row<Int> {
  var row = Row<Int>.new()
  row.fill(0, 8 * unit, 1)
  row.erase(unit, unit)
  row
}

test "handing a row over costs the same however many cells and repetitions it has" {
  small = cost_of_adopting(Group.new(), filled_row(2))
  expect small.steps > 0
  expect cost_of_adopting(Group.new(), filled_row(each(1 << 10, 1 << 58))) == small
}

test "handing a row over costs nothing for the writes that are gone from it" {
  var rewritten = filled_row(2)
  for _ in 0..20_000 { rewritten.write(2, 2, 0) }
  rewritten.erase(2, 2)
  expect cost_of_adopting(Group.new(), rewritten) == cost_of_adopting(Group.new(), filled_row(2))
}

test "handing a row over costs in proportion to its fragments" {
  few = cost_of_adopting(Group.new(), fragmented_row(250))
  many = cost_of_adopting(Group.new(), fragmented_row(2000))
  expect many.steps <= 16 * few.steps and many.bytes <= 16 * few.bytes
}

test "handing a row over visits none of the group's rows or values" {
  others = 20_000
  var crowded = sample_group(1)
  for _ in 0..others { _ = crowded.branch(0) }
  for i in 0..others { crowded.write(0, 16 + i, 1, 0) }

  cost = cost_of_adopting(crowded, sample_row(1))
  expect cost.steps < others and cost.bytes < 100_000
}
