#!/bin/sh
# Fails if the package has a public call that `every_call` doesn't make.
set -eu
. test/support/programs.sh

# `every_call` names each variable after its type, so `Row.write` is there as `row.write(`.
calls=$(sed -En 's/^pub (inline )?fn ([A-Za-z_0-9.]*).*/\2/p' cells.stet group.stet)
test -n "$calls"
for call in $calls; do
  every_call | sed 's/<T>//g' | grep -qiF "$call(" || { echo "every_call misses $call"; exit 1; }
done
