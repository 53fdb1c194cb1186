#!/bin/sh
# Releases web pages that import the package, and checks what they show.
. test/support/importer.sh

new_page
for module in every_call every_read own_claims; do
  { $module; echo 'view Page() { <p>"{all_is_well()}"</p> }'; } > site/src/app.stet
  stet release
done

# These two make only some of the calls, and have no `must` line.
cat > site/src/app.stet <<'END'
import local/cells { Row }

fn is_whole() -> Bool {
  var row = Row<Text>.new()
  row.write(0, 8, "pointer") catch _ { return false }
  (row.read(0, 8) is :whole(_)) catch _ { false }
}

view Page() { <p>"{is_whole()}"</p> }
END

stet release

cat > site/src/app.stet <<END
$(group_story)

view Page() { <p>"{is_repaired() catch _ { false }}"</p> }
END

stet release
