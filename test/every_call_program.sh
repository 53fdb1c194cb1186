#!/bin/sh
# Releases a command and a server that make every call.
. test/support/importer.sh
. test/support/every_call.sh

new_importer app tool empty
for module in every_call own_claims; do
  { $module; echo 'fn main() { Console.print("{all_is_well()}") }'; } > src/main.stet
  expect_command_prints true
done

new_importer service server empty
every_call | grep -v '^must terminate' > src/calls.stet  # A server never ends.
cat > src/main.stet <<'END'
import server/auth
import server/http
import server/verbs { Verbs }
import ./calls

fn main() {
  http.serve("127.0.0.1", 8080, http.Config {}, auth.no_sign_in, http.json_errors, router => {
    router.read("GET /", (_: http.Anyone) => http.text(200, "{calls.all_is_well()}"))
  })
}
END

stet release
