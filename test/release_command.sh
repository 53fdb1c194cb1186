#!/bin/sh
# Releases and runs commands that import the package.
. test/support/importer.sh

new_importer app tool empty
for module in every_call own_claims; do
  { $module; echo 'fn main() { Console.print("{all_is_well()}") }'; } > src/main.stet
  expect_command_prints true
done
