#!/bin/sh
# Releases web pages that make every call.
. test/support/importer.sh
. test/support/every_call.sh

new_page
for module in every_call every_read own_claims; do
  { $module; echo 'view Page() { <p>"{all_is_well()}"</p> }'; } > site/src/app.stet
  stet release
done
