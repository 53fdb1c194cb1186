#!/bin/sh
# Publishes libraries that import the package, and releases a command that uses one of them.
. test/support/importer.sh

new_importer memory package empty
reading_library export Text '"pointer"' > memory.stet
stet publish "$scratch/published" 1.0

# This one is only for programs in Stet.
reading_library pub Text '"pointer"' > memory.stet
stet publish "$scratch/published_for_stet" 1.0

stet new "$scratch/app" tool empty
cd "$scratch/app"
stet add "$scratch/memory" local/memory > "$scratch/added" 2>&1 || { cat "$scratch/added"; exit 1; }
if grep "NOT READY" "$scratch/added"; then exit 1; fi

cat > src/main.stet <<'END'
import local/memory

fn main() { Console.print("{memory.is_whole(0, 8)} {memory.is_whole(0, 4)}") }
END

expect_command_prints "true false"
