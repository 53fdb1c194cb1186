#!/bin/sh
# Releases libraries that import the package, and checks that they needn't prove its claims.
. test/support/importer.sh

new_importer memory package empty
for module in every_call every_read own_claims; do
  {
    echo 'pub module'
    $module
    echo 'export fn run() -> Bool { all_is_well() }'
    echo 'expect run()'
  } > memory.stet
  stet release --lib c memory.stet -o dist -v > "$scratch/$module" 2>&1 \
    || { cat "$scratch/$module"; exit 1; }
done

# The search for one of our proofs may give up on a type that no test has tried. So an importer that
# has no claims of its own mustn't need any of ours. The last library shows how a verdict looks.
grep -q '^memory\.stet:.*: proved' "$scratch/own_claims"
if grep '^deps/.*: proved' "$scratch/every_call" "$scratch/every_read"; then
  echo "the importer had to prove those claims of ours"
  exit 1
fi

# The rest make only some of the calls, and have no `must` line.
release_with() {
  reading_library export "$1" "$2" > memory.stet
  printf '%s\n' "${3-}" >> memory.stet
  stet release --lib c memory.stet -o dist/c
}

release_with u64 1
release_with F64 1.5
release_with 'List<u8>' '[1, 2]'
release_with Pair 'Pair { low: 1, high: 2 }' 'data Pair { low: Int, high: Int }'

cat > memory.stet <<END
pub module

$(group_story)

export fn run() -> Bool { is_repaired() catch _ { false } }

expect run()
END

stet release --lib c memory.stet -o dist/c
