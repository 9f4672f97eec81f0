# Makes and releases projects that import the package, as its users do. Source this from the
# package's folder.

. test/helpers/commands.sh

package=$PWD

# An empty cache is a machine that has never proved the package. The usual one could hide a failure,
# since it keeps proofs through edits.
export STET_CACHE="$work/cache"

# Makes a project from a name and the words for a starter, and enters it. A script's projects share
# a cache to save time, unless COLD is set.
new_project() {
  name=$1
  if [ -n "${COLD-}" ]; then rm -rf "$work/cache"; fi
  cd "$work"
  quietly stet new "$@"
  cd "$name"
}

new_importer() {
  new_project "$@"
  quietly stet add "$package" scope/outline
}

prove_and_release() {
  quietly stet prove
  quietly stet prove --thorough
  quietly stet release
}

# Releases a tool with this name whose program is standard input.
release_tool() {
  new_importer "$1" tool empty
  cat >src/main.stet
  prove_and_release
}

# Releases a web page with this name whose program is standard input. The release tests that the
# page's paragraphs are the second argument, which is a list in Stet.
release_page() {
  new_importer "$1" web
  cat >site/src/app.stet
  cat >site/src/app.tests <<END
import test_tabs { css, open_tab }

test "the page shows its fold" with test_tabs {
  expect open_tab("/").texts(css("p")) == $2
}
END
  prove_and_release
  quietly test -s site/dist/index.html
}

# Releases a library with this name whose module is standard input. Then it releases a tool that
# adds just that library, and prints its `line_count()`.
release_library_and_user() {
  library=$1
  new_importer "$library" package empty
  cat >"$library.stet"
  prove_and_release

  new_project "${library}_user" tool empty
  quietly stet add "$work/$library" "scope/$library"
  if ! grep -q '^add: passed' "$work/log" || grep -q 'error:' "$work/log"; then
    cat "$work/log"
    echo "$name: the library wasn't added cleanly"
    exit 1
  fi

  cat >src/main.stet <<END
import scope/$library { line_count }

fn main() { Console.print("{line_count()}") }
END
  prove_and_release
}
