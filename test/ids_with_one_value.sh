#!/bin/sh
# A tool is released whose types of id each have just one value, as they may if it only folds once.
# Any other type belongs in ids_with_many_values.sh.
set -eu
. test/helpers/projects.sh

release_tool ids_with_one_value <<'END'
import scope/outline { Row, Viewport, hidden_hits }

data Blank {}
type Only = | only

fn print_folds<Id: Key + Copy + Owned>(id: Id) {
  roots: List<Row<Id>> = [0, 0, 9].map(score => Row { id, depth: 0, score })
  for bonus in [0, 5] {
    var viewport = Viewport<Id>.new(bonus)
    Console.print("{viewport.fold(roots, budget: 2)}")
  }

  folder: List<Row<Id>> = [Row { id, depth: 0, is_closed: true }, Row { id, depth: 1, score: 7 }]
  var viewport = Viewport<Id>.new(bonus: 5)
  for line in viewport.fold(folder, budget: 3) {
    Console.print("{line}")
    if hidden_hits(line, folder).best is some(index) { Console.print("best hit {index}") }
  }
}

fn main() {
  print_folds(())
  print_folds(Blank {})
  print_folds(Only.only)
  print_folds(Box.of(()))
  print_folds(Frozen.of(()))
}
END
expect_output_for_each print_folds '[summary(0, 2, 0), row(2, 0)]
[summary(0, 2, 0), row(2, 0)]
closed(0, 0, 1, 0, 0)
best hit 1'
