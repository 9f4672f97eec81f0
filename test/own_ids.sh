#!/bin/sh
# Each importer proves the package again for its own type of id, so these have ids that aren't Text.
set -eu
. test/helpers/projects.sh

release_tool number_ids <<'END'
import scope/outline { Row, Viewport, hidden_hits }

fn number(text: Str?) -> Int { text?.to_int() else panic("expected a number") }

// The arguments are the budget, the focus, and then NAME,DEPTH,SCORE[,closed] for each row.
fn main() {
  args = Env.args()
  var rows = List<Row<Int>>(), names = List<Text>()
  for id, arg in args[2..] {
    parts = arg.split(',').list()
    names.push(parts[0])
    rows.push(Row {
      id,
      depth: number(parts[1]),
      score: number(parts[2]),
      is_closed: parts.get(3) == "closed",
    })
  }

  var viewport = Viewport<Int>.new(bonus: 5)
  for line in viewport.fold(rows, budget: number(args[0]), focus: number(args[1])) {
    Console.print(match line {
      :row(index, _) => names[index]
      :summary(_, count, _) => "{count} more"
      :crowded(index, _, above, below) => "{names[index]}, {above} above, {below} below"
      :closed(index, _, inside, above, below) =>
        "{names[index]}, {inside} inside, {above} above, {below} below"
    })

    hits = hidden_hits(line, rows)
    if hits.best is some(index) { Console.print("{hits.count} score, best {names[index]}") }
  }
}
END
expect_output 'core
util, 2 inside, 2 above, 4 below
3 score, best docs' \
  2 3 core,0,0 a.c,1,0 b.c,1,1 util,1,9,closed x.c,2,2 y.c,2,0 net,0,0 tcp.c,1,0 udp.c,1,0 docs,0,3

release_tool record_ids <<'END'
import scope/outline { Row, Viewport, hidden_hits }

data Place { path: Text, line: Int }

fn main() {
  rows: List<Row<Place>> = [
    Row { id: Place { path: "a.c", line: 0 }, depth: 0 },
    Row { id: Place { path: "a.c", line: 12 }, depth: 1, score: 3 },
    Row { id: Place { path: "b.c", line: 0 }, depth: 0 },
    Row { id: Place { path: "b.c", line: 40 }, depth: 1, score: 8 },
  ]

  var viewport = Viewport<Place>.new(bonus: 5)
  for line in viewport.fold(rows, budget: 3) {
    if line.shown_row() is some(index) {
      Console.print("{rows[index].id.path}:{rows[index].id.line}")
    } else {
      Console.print("{line.hidden_count()} more, of which {hidden_hits(line, rows).count} scores")
    }
  }
}
END
expect_output '2 more, of which 1 scores
b.c:0
b.c:40'
