#!/bin/sh
# Releases libraries that make every call.
. test/support/importer.sh
. test/support/every_call.sh

new_importer memory package empty
echo 'expect run()' > memory.tests
for module in every_call every_read own_claims; do
  { echo 'pub module'; $module; echo 'export fn run() -> Bool { all_is_well() }'; } > memory.stet
  stet release --lib c memory.stet -o dist -v > "$scratch/$module" 2>&1 \
    || { cat "$scratch/$module"; exit 1; }
done

# The search for one of our proofs may give up on a type that no test has tried. So an importer that
# has no claims of its own mustn't need any of ours. The last library shows how a verdict looks.
grep -q '^memory\.stet:.*: proved' "$scratch/own_claims"
if grep '^deps/.*: proved' "$scratch/every_call" "$scratch/every_read"; then
  echo "the importer had to prove those claims of ours"
  exit 1
fi
