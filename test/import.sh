#!/bin/sh
# Adds the package to a new project, as README.md says to, and releases a program that imports it.
# An importer's release proves the package's guards again, with fewer facts than this project has.
set -eu

package=$PWD
scratch=$(mktemp -d)
trap 'rm -rf "$scratch"' EXIT

stet new "$scratch/app" tool empty
cd "$scratch/app"
stet add "$package" local/cells

# Prints README.md's first block of code in the given language.
readme_block() {
  awk -v fence="\`\`\`$1" 'inside && /^```/ { exit } inside; $0 == fence { inside = 1 }' \
    "$package/README.md"
}

readme_block stet > src/main.stet
stet release
out/main > "$scratch/printed"
readme_block text | diff - "$scratch/printed"
