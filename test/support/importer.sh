# What the scripts that release an importer share. They read it in with `.`.
set -eu
. test/support/programs.sh

package=$PWD
scratch=$(mktemp -d)
trap 'rm -rf "$scratch"' EXIT

# Makes a project, given its name and its kind, and goes there. It imports the package.
new_importer() {
  cd "$scratch"
  stet new "$@"
  cd "$1"
  stet add "$package" local/cells
}

# Releases the command in this folder, runs it, and fails unless it prints exactly these lines.
expect_command_prints() {
  stet release
  out/main > "$scratch/printed"
  printf '%s\n' "$1" | diff - "$scratch/printed"
}

# Makes a page whose release fails unless it shows "true".
new_page() {
  new_importer page web
  cat > site/src/app.tests <<'END'
import test_tabs { css, open_tab }

test "the page shows true" with test_tabs {
  expect open_tab("/").texts(css("p")) == ["true"]
}
END
}
