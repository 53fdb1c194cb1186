#!/bin/sh
# Adds the package to a new project, as README.md says to, and releases programs that import it.
# An importer's release proves the package's guards again, with fewer facts than this project has.
set -eu

package=$PWD
scratch=$(mktemp -d)
trap 'rm -rf "$scratch"' EXIT

stet new "$scratch/app" tool empty
cd "$scratch/app"
stet add "$package" local/cells

# Prints one of README.md's blocks of code, given its language and its number among those.
readme_block() {
  awk -v fence="\`\`\`$1" -v wanted="$2" \
    'inside && /^```/ { exit } inside; $0 == fence && ++seen == wanted { inside = 1 }' \
    "$package/README.md"
}

readme_block stet 1 > src/main.stet
stet release
out/main > "$scratch/printed"
readme_block text 1 | diff - "$scratch/printed"

readme_block stet 3 > src/main.stet
stet release
out/main > "$scratch/printed"
readme_block text 2 | diff - "$scratch/printed"

# A release only checks the code that it reaches, so this program makes every call, on several kinds
# of value. Its `must terminate` has the release prove that the package's loops end, too.
cat > src/main.stet <<'END'
must only panic explicitly
must terminate

import local/cells { Row }

type Term = number(Int) | sum(Term, Term)
unique type Ticket { seat: Int }

fn make_every_call<T: Owned>(take first: T, take second: T) {
  var row = Row<T>.new()
  row.write(0, 8, first)
  row.fill(8, 8, second, width: 2)
  row.copy_range(source: 0, target: 3, size: 8)
  row.erase(0, 3)
  piece = row.first_piece(3, 10) else panic("the range isn't empty")
  if piece.whole() is none or row.read(3, 8) is not :whole(_) { panic("the value isn't whole") }
}

fn main() {
  make_every_call<F64>(0.0 / 0.0, 1.5)
  make_every_call<Int?>(none, some(1))
  make_every_call<Term>(:number(1), :sum(:number(2), :number(3)))
  make_every_call(Ticket { seat: 1 }, Ticket { seat: 2 })
}
END

for call in $(sed -n 's/^pub fn \([A-Za-z]*\.\)\{0,1\}\([a-z_0-9]*\).*/\2/p' "$package/cells.stet"); do
  grep -q "\.$call(" src/main.stet || { echo "make_every_call doesn't call $call"; exit 1; }
done

stet release
out/main

# This one rests claims of its own on the package's, for a type that those aren't proved for here.
cat > src/main.stet <<'END'
import local/cells { Row }

fn store_and_move(edit row: Row<F64>, value: F64) -> Bool {
  claim succeeds and result

  row.write(0, 8, value)
  row.copy_range(source: 0, target: 3, size: 8)
  row.erase(0, 3)
  row.read(3, 8) is :whole(_)
}

fn read_few_cells(row: Row<F64>, offset: Int, size: Int) -> Bool {
  claim if cells.fits(offset, size) and size <= cells.max_pieces { succeeds }

  row.read(offset, size) is :whole(_)
}

fn read_one_value(row: Row<F64>, offset: Int, size: Int) -> Bool {
  claim if cells.fits(offset, size) and row.holds_whole(offset, size) { succeeds and result }

  row.read(offset, size) is :whole(_)
}

fn main() {
  var row = Row<F64>.new()
  Console.print("{store_and_move(edit row, 1.5)}")
  Console.print("{read_few_cells(row, 0, cells.max_pieces)} {read_one_value(row, 3, 8)}")
}
END

stet release

# This one handles a refused read as README.md says to.
cat > src/main.stet <<END
import local/cells { Row }

$(readme_block stet 2)

fn main() {
  var memory = Row<Text>.new()
  memory.fill(0, cells.max_pieces, "zero")
  _ = memory.read(-1, 1 << 30) catch :too_many_pieces(offset, size) {
    Console.print("{count_gaps(memory, offset, size)} gaps")
  }
}
END

stet release
test "$(out/main)" = "2 gaps"
