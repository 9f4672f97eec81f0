#!/bin/sh
# Each of README.md's examples is released as a tool, and prints the text that's shown below it.
set -eu
. test/helpers/projects.sh

# Prints one of README.md's blocks, given its language and its number among those, counting from 1.
readme_block() {
  awk -v language="$1" -v wanted="$2" \
    '/^```/ { on = $0 == "```" language && ++seen == wanted; next } on' "$package/README.md"
}

examples=$(grep -c '^```stet$' README.md) || { echo "README.md has no examples"; exit 1; }
for number in $(seq "$examples"); do
  release_tool "example_$number" <<END
$(readme_block stet "$number")
END
  expect_output "$(readme_block text "$number")"
done
