// Small folds that are just on either side of a rule's limit, or where two rules meet.

import outline { Row, Viewport }
import ./helpers/named_rows { index_of, rows_of, show, show_anew }

const tree: List<(Text, Int)> = [
  ("src", 0),
  ("a", 1),
  ("b", 1),
  ("c", 1),
  ("d", 1),
  ("e", 1),
  ("lib", 0),
  ("docs", 0),
]

fn roots(names: Str) -> List<(Text, Int)> { names.words().map(name => (copy name, 0)) }

test "the last hidden run only gets the spare line if it ends the tree" {
  short = roots("log src") + [("a", 1), ("b", 1)]
  scores = [("log", -1), ("src", 1), ("a", -3), ("b", 10)]
  expect show_anew(rows_of(short, scores: scores), 3, "b") == "…1, src, b ↑1 ↓0"
  expect show_anew(rows_of(short + roots("y z"), scores: scores), 3, "b")
    == "src ↑1 ↓0, b ↑1 ↓0, …2"
}

test "rows with negative scores leave lines unused, unless they all fit" {
  rows = rows_of(roots("a b c d")).map(row => Row { ..row, score: -1 })
  expect show_anew(rows, 3) == "…4"
  expect show_anew(rows, 4) == "a, b, c, d"
}

test "a fold that shows no rows leaves none with a bonus" {
  var viewport = Viewport<Text>.new(bonus: 5)
  var rows = rows_of(roots("a b c"), scores: [("a", 10), ("c", 9)])
  expect show(edit viewport, rows, 2) == "a, …2"

  is_tree_empty = each(true, false)
  if is_tree_empty {
    expect viewport.fold([], 2) == []
  } else {
    expect show(edit viewport, rows, 1) == "…3"
  }

  rows[2].score = 14
  expect show(edit viewport, rows, 2) == "…2, c"
}

test "a row that was shown open has the bonus once it's closed" {
  (docs_score, lines) = each((15, "src+5, …2"), (16, "…7, docs"))
  var viewport = Viewport<Text>.new(bonus: 5)
  expect show(edit viewport, rows_of(tree, scores: [("a", 10)]), 3) == "src, a, …6"
  expect show(edit viewport, rows_of(tree, "src", [("a", 10), ("docs", docs_score)]), 2) == lines
}

test "a row that was shown passes no bonus on to a closed row that it's now inside" {
  var viewport = Viewport<Text>.new(bonus: 5)
  expect show(edit viewport, rows_of(roots("a lib docs"), scores: [("a", 10)]), 2) == "a, …2"
  expect show(edit viewport, rows_of(tree, "src", [("a", 10), ("docs", 11)]), 2) == "…7, docs"
}

test "a closed row's score is only negative if every score inside it is" {
  (e_score, lines) = each((-1, "…8"), (0, "src+5, …2"))
  var rows = rows_of(tree, closed: "src")
  for index, score in [-9, -9, -9, -9, -9, e_score, -1, -1] { rows[index].score = score }
  expect show_anew(rows, 2) == lines
}

test "the focus has neighbors in a row that it opens, which closes again when it leaves" {
  var viewport = Viewport<Text>.new(bonus: 5)
  rows = rows_of(tree, "src", [("c", -5), ("e", -5)])
  expect viewport.fold(rows, 6, index_of(rows, "d"), show_neighbors: true)
    == [:row(0, 0), :summary(1, 2, 1), :row(3, 1), :row(4, 1), :row(5, 1), :summary(6, 2, 0)]
  expect show(edit viewport, rows, 6, "lib", asks: true) == "src+5, lib, docs"
}

test "with repeated ids, folding the same frame again can change every line" {
  var viewport = Viewport<Text>.new(bonus: 5)
  rows: List<Row<Text>> = [
    Row { id: "p", depth: 0, score: 4 },
    Row { id: "q", depth: 0 },
    Row { id: "p", depth: 0, score: 2 },
    Row { id: "q", depth: 1, score: 1 },
  ]

  expect viewport.fold(rows, 3) == [:row(0, 0), :row(1, 0), :summary(2, 2, 0)]
  for _ in 0..2 {
    expect viewport.fold(rows, 3) == [:summary(0, 2, 0), :row(2, 0), :row(3, 1)]
  }
}
