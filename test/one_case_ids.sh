#!/bin/sh
# A tool's id may be a variant whose only case holds values.
set -eu
. test/helpers/projects.sh

release_tool one_case_ids <<'END'
import scope/outline { Row, Viewport }

type File = | file(Text)
type Step = | step(Int)
type Hit = | hit(path: Text, line: Int)

// The last row only takes the first one's line when it beats the bonus.
fn print_frames<Id: Key + Copy + Owned>(a: Id, b: Id, c: Id) {
  var viewport = Viewport<Id>.new(bonus: 5)
  for score in [0, 15, 16] {
    rows: List<Row<Id>> = [
      Row { id: a, depth: 0, score: 10 },
      Row { id: b, depth: 0 },
      Row { id: c, depth: 0, score },
    ]
    Console.print("{viewport.fold(rows, budget: 2)}")
  }
}

fn main() {
  print_frames(File.file("a"), File.file("b"), File.file("c"))
  print_frames(Step.step(1), Step.step(2), Step.step(3))
  print_frames(Hit.hit("a", 1), Hit.hit("b", 1), Hit.hit("a", 2))
}
END

frames='[row(0, 0), summary(1, 2, 0)]
[row(0, 0), summary(1, 2, 0)]
[summary(0, 2, 0), row(2, 0)]'
expect_output "$frames
$frames
$frames"
