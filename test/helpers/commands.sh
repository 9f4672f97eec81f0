# Runs commands and checks what they print, using a scratch folder that's removed at the end. A
# failure is reported under $name, which is the project that's being tried.

work=$(mktemp -d)
trap 'rm -rf "$work"' EXIT

# Runs a command, and only shows its output if it fails.
quietly() {
  "$@" >"$work/log" 2>&1 || { cat "$work/log"; echo "$name: \`$*\` failed"; exit 1; }
}

# Runs the other arguments as a command, and compares what it prints with the first.
expect_printed() {
  printf '%s\n' "$1" >"$work/expected"
  shift
  quietly "$@"
  diff "$work/expected" "$work/log" || { echo "$name: the output is wrong"; exit 1; }
}

# Runs the last tool with any other arguments, and compares what it prints with the first.
expect_output() {
  expected=$1
  shift
  expect_printed "$expected" out/main "$@"
}

# Runs the last tool, and expects the second argument once for each call that its program makes to
# the function that's named by the first.
expect_output_for_each() {
  calls=$(grep -c "^ *$1(" src/main.stet)
  expect_output "$(for _ in $(seq "$calls"); do printf '%s\n' "$2"; done)"
}
