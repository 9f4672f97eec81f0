#!/bin/sh
# A web app with a server is released, and its page shows its fold. Run it from the package's folder.
set -eu
. test/helpers/projects.sh
. test/helpers/sample_modules.sh

new_importer web_app web full-stack no-accounts
sed -i 's,^import ./items_screen$,&\nimport ./sidebar,' site/src/app.stet
cat >site/src/sidebar.stet <<END
$(sidebar)

view SidebarScreen() at "/sidebar" { <Sidebar /> }
END
quietly stet accept
prove_and_release

export PORT="${PORT:-8765}"
timeout 20 out/main >"$work/server_log" 2>&1 &
server=$!
quietly curl --fail --retry 10 --retry-connrefused --retry-delay 1 -o "$work/page" \
  "http://127.0.0.1:$PORT/sidebar"
kill "$server"
wait

expect_printed 'app at 0
2 more at 1
main.c at 1
2 more at 0' grep -o '[^<>]* at [0-9]' "$work/page"
