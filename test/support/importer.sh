# What the scripts that release an importer share. They read it in with `.`.
set -eu

package=$PWD
scratch=$(mktemp -d)
trap 'rm -rf "$scratch"' EXIT

# Makes a project, given its name and its kind, and goes there. It imports the package.
new_importer() {
  cd "$scratch"
  stet new "$@"
  cd "$1"
  stet add "$package" local/cells
}

# Releases the command in this folder, runs it, and fails unless it prints exactly these lines.
expect_command_prints() {
  stet release
  out/main > "$scratch/printed"
  printf '%s\n' "$1" | diff - "$scratch/printed"
}

# Makes a page whose release fails unless it shows "true".
new_page() {
  new_importer page web
  cat > site/src/app.tests <<'END'
import test_tabs { css, open_tab }

test "the page shows true" with test_tabs {
  expect open_tab("/").texts(css("p")) == ["true"]
}
END
}

# Prints a library that reads a value back, given its keyword, the value's type and the value.
reading_library() {
  cat <<END
pub module

import local/cells { Row }

$1 fn is_whole(offset: Int, size: Int) -> Bool fails cells.RangeError {
  var row = Row<$2>.new()
  row.write(0, 8, $3)
  row.read(offset, size) is :whole(_)
}
END
}

# Prints a function that takes a row through most of a group's calls, and checks each answer.
group_story() {
  cat <<'END'
import local/cells { Group, Row }

fn is_repaired() -> Bool {
  var row = Row<Text>.new(), group = Group<Text>.new()
  row.write(0, 8, "p")
  row.fill(8, 8, "w", width: 4)
  if group.adopt_row(row) != 0 or group.branch(0) != 1 { return false }
  group.erase(1, 2, 2)
  group.copy_range(source_row: 0, source: 2, target_row: 1, target: 100, size: 2)
  ranges = group.compare(0, 1, 0, 128).map(range => (range.offset, range.size))
  if ranges != [(2, 2), (100, 2)] { return false }
  if not group.join(source_row: 1, target_row: 0) { return false }

  piece = group.first_piece(0, 0, 16) else return false
  part = piece.fragment else return false
  if piece.size != 2 or part.start != 0 or part.value != "p" { return false }

  group.copy_range(source_row: 1, source: 100, target_row: 0, target: 2, size: 2)
  group.drop_row(1)
  group.read(0, 0, 8) is :whole(value) and value == "p"
}
END
}
