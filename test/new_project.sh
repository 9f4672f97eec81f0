# For scripts that try the package as its users do. Source this from the package's folder.

package=$PWD
work=$(mktemp -d)
trap 'rm -rf "$work"' EXIT

# An empty cache is a machine that has never proved the package. The usual one could hide a failure,
# since it keeps proofs through edits.
export STET_CACHE="$work/cache"

# Runs a command, and only shows its output if it fails.
quietly() {
  "$@" >"$work/log" 2>&1 || { cat "$work/log"; echo "$name: \`$*\` failed"; exit 1; }
}

# Makes a project with this name whose program is standard input, and proves and releases it.
release() {
  name=$1
  quietly stet new "$work/$name" tool empty
  cd "$work/$name"
  cat >src/main.stet
  quietly stet add "$package" scope/outline
  quietly stet prove
  quietly stet prove --thorough
  quietly stet release
}

# Runs the last release with any other arguments, and compares what it prints with the first.
expect_output() {
  printf '%s\n' "$1" >"$work/expected"
  shift
  quietly out/main "$@"
  diff "$work/expected" "$work/log" || { echo "$name: the output is wrong"; exit 1; }
}
