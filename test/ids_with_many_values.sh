#!/bin/sh
# A tool is released whose types of id each have many values, and the bonus follows those ids. A
# type with just one value belongs in ids_with_one_value.sh.
set -eu
. test/helpers/projects.sh

release_tool ids_with_many_values <<'END'
import scope/outline { Row, Viewport, hidden_hits }

data Place { path: Text, line: Int }
type File = | file(Text)
type Step = | step(Int)
type Hit = | hit(path: Text, line: Int)

// `id_of` gives a different id for each number from 0 to 3.
fn print_folds<Id: Key + Copy + Owned>(id_of: fn(Int) -> Id) {
  // The last row only takes the first one's line when it beats the bonus.
  var viewport = Viewport<Id>.new(bonus: 5)
  for last in [0, 15, 16] {
    roots = List.filled_by(3, n => Row { id: id_of(n), depth: 0, score: [10, 0, last][n] })
    Console.print("{viewport.fold(roots, budget: 2)}")
  }

  files = List.filled_by(4, n => Row { id: id_of(n), depth: n % 2, score: [0, 3, 0, 8][n] })
  viewport = Viewport<Id>.new(bonus: 5)
  lines = viewport.fold(files, budget: 3)
  Console.print("{lines} hide {lines.map(line => hidden_hits(line, files).count)} hits")
}

fn main() {
  print_folds(n => Place { path: "{n / 2}.c", line: n % 2 })
  print_folds(n => File.file("{n}.c"))
  print_folds(n => Step.step(n))
  print_folds(n => Hit.hit(path: "{n % 2}.c", line: n / 2))
}
END
expect_output_for_each print_folds '[row(0, 0), summary(1, 2, 0)]
[row(0, 0), summary(1, 2, 0)]
[summary(0, 2, 0), row(2, 0)]
[summary(0, 2, 0), row(2, 0), row(3, 1)] hide [1, 0, 0] hits'
