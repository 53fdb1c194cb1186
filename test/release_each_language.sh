#!/bin/sh
# Releases a library that imports the package for each language, and calls it from JavaScript.
. test/support/importer.sh

new_importer memory package empty
reading_library export Text '"pointer"' > memory.stet
for language in python c rust js wasm; do
  stet release --lib $language memory.stet -o dist/$language
done

cat > "$scratch/call.mjs" <<'END'
import assert from "node:assert/strict";

const { isWhole } = await import(process.argv[2]);
assert.equal(isWhole(0, 8), true);
assert.equal(isWhole(0, 4), false);
assert.throws(() => isWhole(0, -1), { message: "a range can't have -1 cells" });
END

for language in js wasm; do node "$scratch/call.mjs" "$PWD/dist/$language/index.js"; done
