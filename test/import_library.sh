#!/bin/sh
# Releases libraries for other languages that import the package, and calls them.
. test/support/importer.sh

new_importer memory package empty
reading_library export Text '"pointer"' > memory.stet
for language in python c rust js wasm; do
  stet release --lib $language memory.stet -o dist/$language
done

cat > "$scratch/call.mjs" <<'END'
import assert from "node:assert/strict";

const { isWhole } = await import(process.argv[2]);
assert.equal(isWhole(0, 8), true);
assert.equal(isWhole(0, 4), false);
assert.throws(() => isWhole(0, -1), { message: "a range can't have -1 cells" });
END

for language in js wasm; do node "$scratch/call.mjs" "$PWD/dist/$language/index.js"; done

release_with() {
  reading_library export "$1" "$2" > memory.stet
  printf '%s\n' "${3-}" >> memory.stet
  stet release --lib c memory.stet -o dist/c
}

release_with u64 1
release_with F64 1.5
release_with 'List<u8>' '[1, 2]'
release_with Pair 'Pair { low: 1, high: 2 }' 'data Pair { low: Int, high: Int }'

cat > memory.stet <<END
pub module

$(group_story)

export fn run() -> Bool { is_repaired() catch _ { false } }

expect run()
END

stet release --lib c memory.stet -o dist/c
