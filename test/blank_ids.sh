#!/bin/sh
# A program that only folds once has no use for ids, so its type of id may have just one value.
set -eu
. test/helpers/projects.sh

release_tool blank_ids <<'END'
import scope/outline { Row, Viewport }

data Blank {}
type Only = | only

fn print_best<Id: Key + Copy + Owned>(id: Id) {
  rows: List<Row<Id>> = [0, 0, 9].map(score => Row { id, depth: 0, score })
  var viewport = Viewport<Id>.new(bonus: 0)
  for line in viewport.fold(rows, budget: 2) {
    if line.shown_row() is some(index) { Console.print("row {index}") }
  }
}

fn main() {
  print_best(())
  print_best(Blank {})
  print_best(Only.only)
}
END
expect_output 'row 2
row 2
row 2'
