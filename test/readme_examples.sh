#!/bin/sh
# Runs README.md's examples as they're shown, in a project that adds the package as it says to.
. test/support/importer.sh

# Prints one of README.md's blocks of code, given its language and its number among those.
readme_block() {
  awk -v fence="\`\`\`$1" -v wanted="$2" \
    'inside && /^```/ { exit } inside; $0 == fence && ++seen == wanted { inside = 1 }' \
    "$package/README.md"
}

new_importer app tool empty

readme_block stet 1 > src/main.stet
expect_command_prints "$(readme_block text 1)"

readme_block stet 3 > src/main.stet
expect_command_prints "$(readme_block text 2)"

# This one handles a refused read as README.md says to.
cat > src/main.stet <<END
import local/cells { Row }

$(readme_block stet 2)

fn main() {
  var memory = Row<Text>.new()
  memory.fill(0, cells.max_pieces, "zero")
  _ = memory.read(-1, 1 << 30) catch :too_many_pieces(offset, size) {
    Console.print("{count_gaps(memory, offset, size)} gaps")
  }
}
END

expect_command_prints "2 gaps"
