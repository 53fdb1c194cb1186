#!/bin/sh
# Releases a server that imports the package.
. test/support/importer.sh

new_importer service server empty
every_call | grep -v '^must terminate' > src/calls.stet  # A server never ends.
cat > src/main.stet <<'END'
import server/auth
import server/http
import server/verbs { Verbs }
import ./calls

fn main() {
  http.serve("127.0.0.1", 8080, http.Config {}, auth.no_sign_in, http.json_errors, router => {
    router.read("GET /", (_: http.Anyone) => http.text(200, "{calls.all_is_well()}"))
  })
}
END

stet release
