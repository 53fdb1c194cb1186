// Checks that a row or a group holds a value for just as long as one of its cells is left.
//
// A row can't store a value with a cleanup, so a drop can't be seen directly. These tests store a
// Frozen instead, and keep a handle to it. Editing that copies it only if something else holds it.
import sim
import ../cells { Group, Row }

const value_size = 1024

type Value = Frozen<List<u8>>

fn new_value() -> Value { Frozen.of(List.filled(value_size, u8(0))) }

// Whether anything besides this handle holds the value. That leaves the handle with a value of its
// own, so ask only once. `_holder` is the row or the group, which can't be freed while it's lent.
fn is_held<Holder>(edit value: Value, _holder: Holder) -> Bool {
  sim.bytes_allocated(() => value.edit_value(bytes => { bytes[0] += 1 })) >= value_size
}

type Change = erase | write | fill | copy_gap | copy_value

fn remove_cells(edit row: Row<Value>, change: Change, offset: Int, size: Int) {
  match change {
    :erase => row.erase(offset, size)
    :write => row.write(offset, size, new_value())
    :fill => row.fill(offset, size, new_value())
    :copy_gap => row.copy_range(-100, offset, size)
    :copy_value => {
      row.write(-200, size, new_value())
      row.copy_range(-200, offset, size)
    }
  }
}

test "a value is freed with its last cell, however that goes" {
  change = each(Change.all)
  removed = each(7, 8)
  var row = Row<Value>.new(), value = new_value()
  row.write(0, 8, value)
  remove_cells(edit row, change, 0, 3)
  remove_cells(edit row, change, 3, removed - 3)
  expect is_held(edit value, row) == (removed < 8)
}

test "a call that stores nothing doesn't keep its value" {
  var row = Row<Value>.new(), value = new_value()
  row.fill(0, 0, value)
  expect row.write(0, 0, value) fails :bad_width(0)
  expect row.fill(0, -1, value) fails :negative_size(-1)
  expect not is_held(edit value, row)
}

test "a copy of a row shares its values, and keeps them until its own cells are gone" {
  is_erased_in_both = each(false, true)
  var row = Row<Value>.new(), value = new_value()
  row.write(0, 8, value)
  var fork = copy row
  row.erase(0, 8)
  if is_erased_in_both { fork.erase(0, 8) }
  expect is_held(edit value, fork) == not is_erased_in_both
  expect row.first_piece(0, 8)?.size == 8
}

type Offset = Int where 0 <= it < 12
type Count = Int where 1 <= it <= 6
type Step = fill(Offset, Count, Count) | copy_range(Offset, Offset, Count) | erase(Offset, Count)

test "a row holds exactly the values that its cells do" (steps: List<Step>) {
  var row = Row<Value>.new(), values = List<Value>()
  var owners: List<Int?> = List.filled(18, none)  // For each cell, an index in `values`.
  for step in steps {
    match step {
      :fill(offset, size, width) => {
        id = values.size
        values.push(new_value())
        row.fill(offset, size, values[id], width)
        for at in offset..offset + size { owners[at] = id }
      }
      :copy_range(source, target, size) => {
        row.copy_range(source, target, size)
        before = copy owners
        for i in 0..size { owners[target + i] = before[source + i] }
      }
      :erase(offset, size) => {
        row.erase(offset, size)
        for at in offset..offset + size { owners[at] = none }
      }
    }
  }

  for id in 0..values.size { expect is_held(edit values[id], row) == owners.has(id) }
}

type Loss = drop_row | erase | write | copy_gap | join

// Takes all of a row's cells from 0 to 7. Row 0 has to be empty.
fn lose_cells(edit group: Group<Value>, loss: Loss, row: Int) {
  match loss {
    :drop_row => group.drop_row(row)
    :erase => group.erase(row, 0, 8)
    :write => group.write(row, 0, 8, new_value())
    :copy_gap => group.copy_range(source_row: 0, source: 0, target_row: row, target: 0, size: 8)
    :join => _ = group.join(source_row: 0, target_row: row)
  }
}

test "a group frees a value once no row holds any of its cells" {
  loss = each(Loss.all)
  kept = each(0, 1, 2, 3)
  var group = Group<Value>.new(), value = new_value()
  for _ in 0..3 { _ = group.add_row() }
  group.write(1, 0, 8, value)
  group.copy_range(source_row: 1, source: 3, target_row: 2, target: 5, size: 1)
  expect group.branch(1) == 3

  for row in 1..=3 {
    if row != kept { lose_cells(edit group, loss, row) }
  }

  expect is_held(edit value, group) == (kept != 0)
}

test "a value that's handed over is freed once neither the group nor a copy of its row holds it" {
  loss = each(Loss.all)
  is_lost_by_group = each(false, true)
  is_lost_by_copy = each(false, true)
  var group = Group<Value>.new(), kept = Row<Value>.new(), value = new_value()
  kept.write(0, 8, value)
  kept.erase(2, 2)
  expect group.add_row() == 0 and group.adopt_row(copy kept) == 1

  if is_lost_by_group { lose_cells(edit group, loss, 1) }
  if is_lost_by_copy { kept.erase(0, 8) }
  expect is_held(edit value, group) == not (is_lost_by_group and is_lost_by_copy)
  expect kept.read(0, 1) succeeds  // The row mustn't be freed before this.
}

test "a call on a group that stores nothing doesn't keep its value" {
  var group = Group<Value>.new(), value = new_value()
  row = group.add_row()
  group.fill(row, 0, 0, value)
  expect group.write(row, 0, 0, value) fails :bad_width(0)
  expect group.write(7, 0, 8, value) fails cells.MissingRow { row: 7 }
  expect not is_held(edit value, group)
}
