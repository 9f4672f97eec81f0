#!/bin/sh
# A library can return the package's own lines, and pass its other types, to JavaScript, Python and
# Rust.
set -eu
. test/helpers/projects.sh
. test/helpers/sample_modules.sh

# These are the public types that aren't generic, since only Stet can use those that are.
types=$(stet doc outline.stet --quiet | sed -nE 's/^pub (data|type) (\w+) .*/\2/p' | sort -u)
[ -n "$types" ] || { echo "no public types were found"; exit 1; }

new_importer folds package empty
cat >folds.stet <<END
pub module

$(first_tree)

export fn lines(budget: Int, focus: Int) -> List<Line> fails Refusal { fold_rows(budget, focus) }
END
for type in $types; do
  echo "export fn pass_$(echo "$type" | tr A-Z a-z)(value: outline.$type) -> outline.$type { value }"
done >>folds.stet

prove_and_release
for language in js python rust; do
  quietly stet release folds.stet --lib $language -o dist/$language
done

cat >host.mjs <<'END'
import { lines } from "./dist/js/index.js";

for (const line of [...lines(4, 0), ...lines(2, 3)]) console.log(line.tag, ...line.values);
END
expect_printed 'row 0 0
summary 1 2 1
row 3 1
summary 4 2 0
row 0 0
crowded 3 1 2 2' node host.mjs

quietly python3 -m zipfile -e dist/python/*.whl .
cat >host.py <<'END'
from stet_folds import lines

for line in lines(4, 0) + lines(2, 3):
    print(line)
END
expect_printed 'Line.row(index=0, depth=0)
Line.summary(first=1, count=2, depth=1)
Line.row(index=3, depth=1)
Line.summary(first=4, count=2, depth=0)
Line.row(index=0, depth=0)
Line.crowded(index=3, depth=1, above=2, below=2)' python3 host.py

quietly cargo new --vcs none host
echo 'stet_folds = { path = "../dist/rust" }' >>host/Cargo.toml
cat >host/src/main.rs <<'END'
use stet_folds::lines;

fn main() {
    for line in [lines(4, 0).unwrap(), lines(2, 3).unwrap()].concat() {
        println!("{line:?}");
    }
}
END
expect_printed 'Row { index: 0, depth: 0 }
Summary { first: 1, count: 2, depth: 1 }
Row { index: 3, depth: 1 }
Summary { first: 4, count: 2, depth: 0 }
Row { index: 0, depth: 0 }
Crowded { index: 3, depth: 1, above: 2, below: 2 }' \
  cargo run --offline --quiet --manifest-path host/Cargo.toml
