# A release only checks the code that it reaches, for the types that it's given. So these programs
# make every call, for the scripts to release in each kind of program.

# Prints a module whose `all_is_well` makes every call on each of many kinds of value.
every_call() {
  cat <<'END'
must only panic explicitly
must terminate

import local/cells { Group, Row }

type Term = number(Int) | sum(Term, Term)
unique type Ticket { seat: Int }
data Labeled { label: Text, value: F64 }
data Nested { inner: Row<Nested> }

fn make_every_call<T: Owned>(take first: T, take second: T, take third: T, take fourth: T) -> Bool {
  var loaded = Row<T>.new(), group = Group<T>.new()
  loaded.write(0, 8, first)
  loaded.fill(8, 8, second, width: 2)
  loaded.copy_range(source: 0, target: 3, size: 8)
  loaded.erase(0, 3)
  piece = loaded.first_piece(3, 10) else return false
  if piece.whole() is none or loaded.read(3, 8) is not :whole(_) { return false }

  adopted = group.adopt_row(loaded)
  row = group.add_row()
  group.write(row, 0, 8, third)
  branch = group.branch(row)
  group.fill(branch, 8, 8, fourth, width: 2)
  group.erase(branch, 0, 3)
  group.copy_range(source_row: row, source: 0, target_row: branch, target: 0, size: 3)
  if group.compare(row, branch, 0, 32).size != 1 { return false }
  if not group.join(source_row: row, target_row: branch) { return false }
  group.drop_row(row)
  group.first_piece(branch, 0, 10)?.size == 8 and group.read(adopted, 3, 8) is :whole(_)
}

fn works_for<T: Owned>(make: fn() -> T) -> Bool {
  make_every_call(make(), make(), make(), make()) catch _ { false }
}

pub fn all_is_well() -> Bool {
  works_for<Text>(() => "pointer")
    and works_for(() => [u8(5); 4096])
    and works_for<Term>(() => :sum(:number(2), :number(3)))
    and works_for(() => Ticket { seat: 1 })
    and works_for(() => Labeled { label: "ratio", value: 0.5 })
    and works_for(() => Nested { inner: Row.new() })
}
END
}

# Fails unless `every_call` makes each public call of a type, given the variable that has that type.
check_calls() {
  for call in $(sed -n "s/^pub fn $1\.\([a-z_0-9]*\).*/\1/p" cells.stet group.stet); do
    every_call | grep -qF -e "$2.$call(" -e "$1<T>.$call(" \
      || { echo "make_every_call doesn't call $1.$call"; exit 1; }
  done
}

check_calls Row loaded
check_calls Group group
check_calls Piece piece

# Prints a module whose `all_is_well` makes every call that only reads, and mustn't panic.
every_read() {
  cat <<'END'
must not panic

import local/cells { Group, Row }

fn is_blank(row: Row<Text>, group: Group<Text>, offset: Int, size: Int) -> Bool {
  is_gap = row.read(offset, size) is :pieces([_]) and row.first_piece(offset, size)?.whole() is none
  is_gap
    and ((group.read(0, offset, size) is :pieces(_)) catch _ { true })
    and ((group.first_piece(0, offset, size) is none) catch _ { true })
    and (group.compare(0, 1, offset, size).is_empty() catch _ { true })
}

pub fn all_is_well() -> Bool { is_blank(Row.new(), Group.new(), 0, 8) catch _ { false } }
END
}

# Prints a module whose `all_is_well` rests a claim of its own on the package's.
own_claims() {
  cat <<'END'
import local/cells { Group, Row }

fn load(edit group: Group<F64>, value: F64) -> Bool {
  claim succeeds and result

  var memory = Row<F64>.new()
  memory.write(0, 8, value)
  row = group.adopt_row(memory)
  group.read(row, 0, 8) is :whole(_)
}

pub fn all_is_well() -> Bool {
  var group = Group<F64>.new()
  load(edit group, 1.5) catch _ { false }
}
END
}
