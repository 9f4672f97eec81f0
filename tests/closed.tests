// Closed rows, in a tree of ten.

import outline { Hits, Row, Viewport, hidden_hits }
import ./helpers/named_rows { index_of, rows_of, show, show_anew }

const project: List<(Text, Int)> = [
  ("core", 0),
  ("a.c", 1),
  ("b.c", 1),
  ("util", 1),
  ("x.c", 2),
  ("y.c", 2),
  ("net", 0),
  ("tcp.c", 1),
  ("udp.c", 1),
  ("docs", 0),
]

test "if the rows that aren't inside closed rows fit, just those are shown" {
  var rows = rows_of(project, each("core net", "core net util docs"))
  score = each(0, -1)
  for edit row in rows { row.score = score }
  expect show_anew(rows, each(3, 20)) == "core+5, net+2, docs"
}

test "a closed row can be inside an open one" {
  expect show_anew(rows_of(project, "util"), 8) == "core, a.c, b.c, util+2, net, tcp.c, udp.c, docs"
}

test "a hidden run starts after a shown closed row, and counts all of a hidden one" {
  expect show_anew(rows_of(project, "core net"), 1) == "…10"
  expect show_anew(rows_of(project, "core", [("tcp.c", 10)]), 4) == "core+5, net, tcp.c, …2"
  expect show_anew(rows_of(project, "core", [("docs", 10)]), 2) == "…9, docs"
}

test "a closed row has the highest of the scores inside it, and not their sum" {
  closed = "core util net"
  expect show_anew(rows_of(project, closed, [("a.c", 6), ("y.c", 6), ("docs", 10)]), 2)
    == "…9, docs"
  expect show_anew(rows_of(project, closed, [("a.c", 6), ("y.c", 11), ("docs", 10)]), 2)
    == "core+5, …4"
  expect show_anew(rows_of(project, closed, [("core", 11), ("y.c", 6), ("docs", 10)]), 2)
    == "core+5, …4"
}

test "the focus opens the rows that it's inside for one fold, if its path fits" {
  var viewport = Viewport<Text>.new(bonus: 5)
  rows = rows_of(project, "core util net")
  expect show(edit viewport, rows, 20, "b.c") == "core, a.c, b.c, util+2, net+2, docs"
  expect show(edit viewport, rows, 20, "core") == "core+5, net+2, docs"
  expect show(edit viewport, rows, 3, "x.c") == "core, util ↑2 ↓0, x.c ↑0 ↓5"
  expect show(edit viewport, rows, 2, "x.c") == "core+5, …4"
}

test "a closed row with the focus stays closed, and can be crowded" {
  expect show_anew(rows_of(project, "util"), 3, "util") == "core, util+2 ↑2 ↓0, …4"
  rows = rows_of(project, "util", [("b.c", 1), ("util", 9), ("x.c", 2), ("docs", 3)])
  expect show_anew(rows, 2, "util") == "core, util+2 ↑2 ↓4"
}

test "a closed row has the bonus for a score from inside it" {
  var viewport = Viewport<Text>.new(bonus: 5)
  expect show(edit viewport, rows_of(project, "core net", [("x.c", 10)]), 2) == "core+5, …4"
  expect show(edit viewport, rows_of(project, "core net", [("a.c", 10), ("docs", 15)]), 2)
    == "core+5, …4"
  expect show(edit viewport, rows_of(project, "core net", [("a.c", 10), ("docs", 16)]), 2)
    == "…9, docs"
}

test "the rows inside a closed row don't count as shown at the next fold" {
  var viewport = Viewport<Text>.new(bonus: 5)
  expect show(edit viewport, rows_of(project, "core", [("a.c", 10), ("tcp.c", 1)]), 4)
    == "core+5, net, tcp.c, …2"
  expect show(edit viewport, rows_of(project, scores: [("a.c", 10), ("tcp.c", 6)]), 4)
    == "…6, net, tcp.c, …2"
}

test "a misplaced row is refused inside a closed row too" {
  var viewport = Viewport<Text>.new(bonus: 5), rows = rows_of(project, "core net")
  rows[8].depth = 3
  expect viewport.fold(rows, 20) fails :misplaced_row(8)
}

fn hits_anew(rows: [Row<Text>], budget: Int, focus: Str? = none) -> List<Hits> {
  var viewport = Viewport<Text>.new(bonus: 5)
  lines = viewport.fold(rows, budget, focus.map(name => index_of(rows, name)))
  lines.map(line => hidden_hits(line, rows))
}

fn hits(count: Size, best: Str) -> Hits { Hits { count, best: index_of(rows_of(project), best) } }

const no_hits = Hits { count: 0, best: none }

test "a line says how many of its hidden rows score, and which is the first of the highest" {
  closed = "core util net"
  expect hits_anew(rows_of(project, closed, [("a.c", 6), ("y.c", 6), ("docs", 10)]), 2)
    == [hits(2, "a.c"), no_hits]
  expect hits_anew(rows_of(project, closed, [("a.c", 6), ("y.c", 11), ("docs", 10)]), 2)
    == [hits(2, "y.c"), hits(1, "docs")]
}

test "a line's hits are those above, inside and below its row, and never the row itself" {
  rows = rows_of(project, "util", [("b.c", 1), ("util", 9), ("x.c", 2), ("docs", 3)])
  expect hits_anew(rows, 2, "util") == [no_hits, hits(3, "docs")]
}

test "rows that score 0 or less aren't hits" {
  expect hits_anew(rows_of(project, "core net", [("a.c", -1), ("core", 4)]), 1) == [hits(1, "core")]
  expect hits_anew(rows_of(project, "core net", [("a.c", -1), ("core", 4)]), 3)[0] == no_hits
}
