# The importers that the scripts release. A release only checks the code that it reaches, for the
# types that it's given, so a new call goes in `every_call`, and in `every_read` if it only reads.

# Prints a module whose `all_is_well` makes every call on each of many kinds of value. Its
# `must terminate` has the release prove that the package's loops end, too.
every_call() {
  cat <<'END'
must only panic explicitly
must terminate

import local/cells { Group, Row }

type Term = number(Int) | sum(Term, Term)
unique type Ticket { seat: Int }
data Labeled { label: Text, value: F64 }
data Nested { inner: Row<Nested> }

fn make_every_call<T: Owned>(take first: T, take second: T, take third: T, take fourth: T) -> Bool {
  var row = Row<T>.new(), group = Group<T>.new()
  row.write(0, 8, first)
  row.fill(8, 8, second, width: 2)
  row.copy_range(source: 0, target: 3, size: 8)
  row.erase(0, 3)
  piece = row.first_piece(3, 10) else return false
  if piece.whole() is none or row.read(3, 8) is not :whole(_) { return false }

  adopted = group.adopt_row(row)
  added = group.add_row()
  group.write(added, 0, 8, third)
  branch = group.branch(added)
  group.fill(branch, 8, 8, fourth, width: 2)
  group.erase(branch, 0, 3)
  group.copy_range(source_row: added, source: 0, target_row: branch, target: 0, size: 3)
  if group.compare(added, branch, 0, 32).size != 1 { return false }
  if not group.join(source_row: added, target_row: branch) { return false }
  group.drop_row(added)
  kept = group.first_piece(branch, 0, 10) else return false
  kept.size == 8
    and kept.whole() is not none
    and group.read(branch, 0, 8) is :whole(_)
    and group.read(adopted, 3, 8) is :whole(_)
}

fn works_for<T: Owned>(make: fn() -> T) -> Bool {
  make_every_call(make(), make(), make(), make()) catch _ { false }
}

pub fn all_is_well() -> Bool {
  works_for<Text>(() => "pointer")
    and works_for<F64>(() => 0.0 / 0.0)
    and (make_every_call<Int?>(none, some(1), none, some(2)) catch _ { false })
    and works_for(() => [u8(5); 4096])
    and works_for<Term>(() => :sum(:number(2), :number(3)))
    and works_for(() => Ticket { seat: 1 })
    and works_for(() => Labeled { label: "ratio", value: 0.5 })
    and works_for(() => Nested { inner: Row.new() })
}
END
}

# Prints a module whose `all_is_well` makes every call that only reads, and mustn't panic.
every_read() {
  cat <<'END'
must not panic

import local/cells { Group, Row }

fn is_blank(row: Row<Text>, group: Group<Text>, offset: Int, size: Int) -> Bool {
  is_gap = row.read(offset, size) is :pieces([_]) and row.first_piece(offset, size)?.whole() is none
  is_gap
    and ((group.read(0, offset, size) is :pieces(_)) catch _ { true })
    and ((group.first_piece(0, offset, size) is none) catch _ { true })
    and (group.compare(0, 1, offset, size).is_empty() catch _ { true })
}

pub fn all_is_well() -> Bool { is_blank(Row.new(), Group.new(), 0, 8) catch _ { false } }
END
}

# Prints a module whose `all_is_well` rests claims of its own on the package's, for a type that
# those aren't proved for here.
own_claims() {
  cat <<'END'
import local/cells { Group, RangeError, Row }

fn store_and_move(edit row: Row<F64>, value: F64) -> Bool {
  claim succeeds and result

  row.write(0, 8, value)
  row.copy_range(source: 0, target: 3, size: 8)
  row.erase(0, 3)
  row.read(3, 8) is :whole(_)
}

fn read_few_cells(row: Row<F64>, offset: Int, size: Int) -> Bool {
  claim if cells.fits(offset, size) and size <= cells.max_pieces { succeeds }

  row.read(offset, size) is :whole(_)
}

fn read_one_value(row: Row<F64>, offset: Int, size: Int) -> Bool {
  claim if cells.fits(offset, size) and row.holds_whole(offset, size) { succeeds and result }

  row.read(offset, size) is :whole(_)
}

fn spill(edit group: Group<F64>, value: F64) -> Bool {
  claim succeeds and result

  registers = group.add_row()
  memory = group.add_row()
  group.write(registers, 0, 8, value)
  group.copy_range(source_row: registers, source: 0, target_row: memory, target: 100, size: 8)
  group.read(memory, 100, 8) is :whole(_)
}

fn load(edit group: Group<F64>, value: F64) -> Bool {
  claim succeeds and result

  var memory = Row<F64>.new()
  memory.write(0, 8, value)
  row = group.adopt_row(memory)
  group.read(row, 0, 8) is :whole(_)
}

// The package's own claims don't use this term, but an importer's may.
fn add_empty_row(edit group: Group<F64>) -> Int {
  claim group.has_added(old group, result)

  group.add_row()
}

// An importer may match every case of RangeError, so a new case would break it.
fn is_about_size(error: RangeError) -> Bool {
  match error {
    :negative_size(_) | :past_end(_, _) | :too_many_pieces(_, _) => true
    :bad_width(_) => false
  }
}

pub fn all_is_well() -> Bool {
  var row = Row<F64>.new(), group = Group<F64>.new()
  (store_and_move(edit row, 1.5)
    and not read_few_cells(row, 0, cells.max_pieces)
    and read_one_value(row, 3, 8)
    and add_empty_row(edit group) == 0
    and spill(edit group, 1.5)
    and load(edit group, 2.5)
    and not is_about_size(:bad_width(0))) catch _ { false }
}
END
}

# Prints a library that reads a value back, given its keyword, the value's type and the value.
reading_library() {
  cat <<END
pub module

import local/cells { Row }

$1 fn is_whole(offset: Int, size: Int) -> Bool fails cells.RangeError {
  var row = Row<$2>.new()
  row.write(0, 8, $3)
  row.read(offset, size) is :whole(_)
}
END
}

# Prints a function that takes a row through most of a group's calls, and checks each answer.
group_story() {
  cat <<'END'
import local/cells { Group, Row }

fn is_repaired() -> Bool {
  var row = Row<Text>.new(), group = Group<Text>.new()
  row.write(0, 8, "p")
  row.fill(8, 8, "w", width: 4)
  if group.adopt_row(row) != 0 or group.branch(0) != 1 { return false }
  group.erase(1, 2, 2)
  group.copy_range(source_row: 0, source: 2, target_row: 1, target: 100, size: 2)
  ranges = group.compare(0, 1, 0, 128).map(range => (range.offset, range.size))
  if ranges != [(2, 2), (100, 2)] { return false }
  if not group.join(source_row: 1, target_row: 0) { return false }

  piece = group.first_piece(0, 0, 16) else return false
  part = piece.fragment else return false
  if piece.size != 2 or part.start != 0 or part.value != "p" { return false }

  group.copy_range(source_row: 1, source: 100, target_row: 0, target: 2, size: 2)
  group.drop_row(1)
  group.read(0, 0, 8) is :whole(value) and value == "p"
}
END
}
