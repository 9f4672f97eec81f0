#!/bin/sh
# A web page with ids of Text is released, and shows its fold.
set -eu
. test/helpers/projects.sh
. test/helpers/sample_modules.sh

release_page sidebar '["app at 0", "2 more at 1", "main.c at 1", "2 more at 0"]' <<END
$(sidebar)

view Page() { <Sidebar /> }
END
