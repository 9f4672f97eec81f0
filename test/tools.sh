#!/bin/sh
# Tools are released and run: one that reads its tree from its arguments, and one whose own guard
# needs the package's claims.
set -eu
. test/helpers/projects.sh

release_tool from_arguments <<'END'
import scope/outline { Row, Viewport, hidden_hits }

fn number(text: Str?) -> Int { text?.to_int() else panic("expected a number") }

// The arguments are the budget, the focus, and then NAME,DEPTH,SCORE[,closed] for each row.
fn main() {
  args = Env.args()
  var rows = List<Row<Int>>(), names = List<Text>()
  for id, arg in args[2..] {
    parts = arg.split(',').list()
    names.push(parts[0])
    rows.push(Row {
      id,
      depth: number(parts[1]),
      score: number(parts[2]),
      is_closed: parts.get(3) == "closed",
    })
  }

  var viewport = Viewport<Int>.new(bonus: 5)
  for line in viewport.fold(rows, budget: number(args[0]), focus: number(args[1])) {
    Console.print(match line {
      :row(index, _) => names[index]
      :summary(_, count, _) => "{count} more"
      :crowded(index, _, above, below) => "{names[index]}, {above} above, {below} below"
      :closed(index, _, inside, above, below) =>
        "{names[index]}, {inside} inside, {above} above, {below} below"
    })

    hits = hidden_hits(line, rows)
    if hits.best is some(index) { Console.print("{hits.count} score, best {names[index]}") }
  }
}
END
expect_output 'core
util, 2 inside, 2 above, 4 below
3 score, best docs' \
  2 3 core,0,0 a.c,1,0 b.c,1,1 util,1,9,closed x.c,2,2 y.c,2,0 net,0,0 tcp.c,1,0 udp.c,1,0 docs,0,3

# Only the package's claims show that this index is in range.
release_tool no_panics <<'END'
must only panic explicitly

import scope/outline { Row, Viewport }

fn print_shown(rows: [Row<Text>], budget: Int) {
  var viewport = Viewport<Text>.new(bonus: 5)
  lines = viewport.fold(rows, budget) catch _ { return }
  for line in lines {
    if line.shown_row() is some(index) { Console.print(rows[index].id) }
  }
}

fn main() {
  rows: List<Row<Text>> = [Row { id: "app", depth: 0 }]
  print_shown(rows, 3)
}
END
expect_output app
