#!/bin/sh
# Programs that add the package as README.md says are proved and released, and then run.
set -eu
. test/helpers/projects.sh

# Prints one of README.md's examples, counting from 1.
readme_example() {
  awk -v wanted="$1" '/^```/ { on = $0 == "```stet" && ++seen == wanted; next } on' \
    "$package/README.md"
}

# This one comes first, so it has nothing from any earlier proof or build.
release_tool first_example <<END
$(readme_example 1)
END
expect_output 'app
  … 2 more
  main.c
… 2 more'

release_tool closing_example <<END
$(readme_example 2)
END
expect_output 'src
  main.c
tests (+3) 2 failed, such as args.test'

release_tool neighbors_example <<END
$(readme_example 3)
END
expect_output '… 39 more
row 39
row 40
row 41
… 58 more'
