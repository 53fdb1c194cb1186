#!/bin/sh
# Like import.sh, for programs that use a group. It's separate so that the two run side by side.
set -eu

package=$PWD
scratch=$(mktemp -d)
trap 'rm -rf "$scratch"' EXIT

stet new "$scratch/app" tool empty
cd "$scratch/app"
stet add "$package" local/cells

# A release only checks the code that it reaches, so this program makes every call, on several kinds
# of value.
cat > src/main.stet <<'END'
must only panic explicitly
must terminate

import local/cells { Group, Row }

unique type Ticket { seat: Int }

fn make_every_call<T: Owned>(take first: T, take second: T, take third: T) {
  var group = Group<T>.new(), loaded = Row<T>.new()
  row = group.add_row()
  group.write(row, 0, 8, first)
  loaded.write(0, 8, third)
  adopted = group.adopt_row(loaded)
  if group.read(adopted, 0, 8) is not :whole(_) { panic("the adopted value isn't whole") }
  branch = group.branch(row)
  group.fill(branch, 8, 8, second, width: 2)
  group.erase(branch, 0, 3)
  group.copy_range(source_row: row, source: 0, target_row: branch, target: 0, size: 3)
  if group.compare(row, branch, 0, 32).size != 1 { panic("the rows disagree in one range") }
  if not group.join(source_row: row, target_row: branch) { panic("the join changed nothing") }
  group.drop_row(row)
  piece = group.first_piece(branch, 0, 10) else panic("the range isn't empty")
  if piece.whole() is none or group.read(branch, 0, 8) is not :whole(_) { panic("it isn't whole") }
}

fn main() {
  make_every_call<F64>(0.0 / 0.0, 1.5, 2.5)
  make_every_call(Ticket { seat: 1 }, Ticket { seat: 2 }, Ticket { seat: 3 })
}
END

for call in $(sed -n 's/^pub fn Group\.\([a-z_0-9]*\).*/\1/p' "$package/group.stet"); do
  grep -q "\.$call(" src/main.stet || { echo "make_every_call doesn't call $call"; exit 1; }
done

stet release
out/main

# This one rests claims of its own on the package's. It also matches the cases that RangeError had
# before there were groups, as a program that uses a row on its own may.
cat > src/main.stet <<'END'
import local/cells { Group, RangeError, Row }

fn spill(edit group: Group<F64>, value: F64) -> Bool {
  claim succeeds and result

  registers = group.add_row()
  memory = group.add_row()
  group.write(registers, 0, 8, value)
  group.copy_range(source_row: registers, source: 0, target_row: memory, target: 100, size: 8)
  group.read(memory, 100, 8) is :whole(_)
}

fn load(edit group: Group<F64>, value: F64) -> Bool {
  claim succeeds and result

  var memory = Row<F64>.new()
  memory.write(0, 8, value)
  row = group.adopt_row(memory)
  group.read(row, 0, 8) is :whole(_)
}

fn is_about_size(error: RangeError) -> Bool {
  match error {
    :negative_size(_) | :past_end(_, _) | :too_many_pieces(_, _) => true
    :bad_width(_) => false
  }
}

fn main() {
  var group = Group<F64>.new()
  Console.print("{spill(edit group, 1.5)} {load(edit group, 2.5)} {is_about_size(:bad_width(0))}")
}
END

stet release
test "$(out/main)" = "true true false"
