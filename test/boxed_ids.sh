#!/bin/sh
# A tool's id may be a boxed or a frozen empty value.
set -eu
. test/helpers/projects.sh

release_tool boxed_ids <<'END'
import scope/outline { Row, Viewport, hidden_hits }

fn print_folds<Id: Key + Copy + Owned>(id: Id) {
  roots: List<Row<Id>> = [0, 0, 9].map(score => Row { id, depth: 0, score })
  var viewport = Viewport<Id>.new(bonus: 5)
  Console.print("{viewport.fold(roots, budget: 2)}")

  folder: List<Row<Id>> = [Row { id, depth: 0, is_closed: true }, Row { id, depth: 1, score: 7 }]
  viewport = Viewport<Id>.new(bonus: 5)
  for line in viewport.fold(folder, budget: 3) {
    Console.print("{line}")
    if hidden_hits(line, folder).best is some(index) { Console.print("best hit {index}") }
  }
}

fn main() {
  print_folds(Box.of(()))
  print_folds(Frozen.of(()))
}
END

folds='[summary(0, 2, 0), row(2, 0)]
closed(0, 0, 1, 0, 0)
best hit 1'
expect_output "$folds
$folds"
