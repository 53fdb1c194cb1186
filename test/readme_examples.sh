#!/bin/sh
# Runs README.md's examples as they're shown, in a project that adds the package as it says to.
. test/support/importer.sh

# Prints the first block of code after one of README.md's headings, given that and its language.
readme_block() {
  awk -v heading="$1" -v fence="\`\`\`$2" \
    'inside && /^```/ { exit } inside
     $0 == heading { found = 1 } found && $0 == fence { inside = 1 }' \
    "$package/README.md"
}

new_importer app tool empty

for heading in '# cells' '## Groups of rows'; do
  readme_block "$heading" stet > src/main.stet
  expect_command_prints "$(readme_block "$heading" text)"
done

# This one handles a refused read as README.md says to.
cat > src/main.stet <<END
import local/cells { Row }

$(readme_block '### Errors' stet)

fn main() {
  var memory = Row<Text>.new()
  memory.fill(0, cells.max_pieces, "zero")
  _ = memory.read(-1, 1 << 30) catch :too_many_pieces(offset, size) {
    Console.print("{count_gaps(memory, offset, size)} gaps")
  }
}
END

expect_command_prints "2 gaps"
