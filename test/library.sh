#!/bin/sh
# A tool can add a library that uses the package with its own type of id.
set -eu
. test/helpers/projects.sh
. test/helpers/sample_modules.sh

release_library_and_user text_ids <<END
pub module

$(one_root Text '"a"')
END
expect_output 1
