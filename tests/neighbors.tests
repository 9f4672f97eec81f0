// The rows on either side of the focus, in a tree of twelve.

import outline { Row, Viewport }
import ./helpers/named_rows { rows_of, show, show_anew }

const tree: List<(Text, Int)> = [
  ("src", 0),
  ("a", 1),
  ("b", 1),
  ("c", 1),
  ("d", 1),
  ("e", 1),
  ("f", 1),
  ("g", 1),
  ("h", 1),
  ("docs", 0),
  ("guide", 1),
  ("faq", 1),
]

test "the rows on either side of the focus are shown if they're asked for" {
  expect show_anew(rows_of(tree), 6, "e", asks: true) == "src, …3, d, e, f, …5"
  expect show_anew(rows_of(tree), 6, "e", asks: false) == "src, a, b, …2, e, …6"
}

test "a neighbor can be at any depth, and the first and last rows have only one" {
  expect show_anew(rows_of(tree), 6, "h", asks: true) == "src, …6, g, h, docs, …2"
  expect show_anew(rows_of(tree, scores: [("guide", 10)]), 5, "src", asks: true)
    == "src, a, b, c, …8"
  expect show_anew(rows_of(tree, scores: [("guide", -5)]), 4, "faq", asks: true)
    == "…9, docs, guide, faq"
}

test "the row before needs room for its own ancestors" {
  expect show_anew(rows_of(tree, scores: [("src", -5)]), 6, "docs", asks: true)
    == "src, …7, h, docs, guide, faq"
  expect show_anew(rows_of(tree, scores: [("src", -5)]), 5, "docs", asks: true)
    == "…9, docs, guide, faq"
}

test "neighbors come before any score, and the best rows get the other lines" {
  rows = rows_of(tree, scores: [("d", -5), ("f", -5), ("a", 100)])
  expect show_anew(rows, 6, "e", asks: true) == "src, …3, d, e, f, …5"
  expect show_anew(rows, 7, "e", asks: true) == "src, a, …2, d, e, f, …5"

  extremes =
    rows_of(tree, scores: [("d", Int.min_value()), ("f", Int.min_value()), ("a", Int.max_value())])
  expect show_anew(extremes, 6, "e", asks: true) == "src, …3, d, e, f, …5"
}

test "the row after is the first to get room, and no summary is crowded for either" {
  expect show_anew(rows_of(tree, scores: [("d", each(0, 100))]), 5, "e", asks: true)
    == "src, …4, e, f, …5"
  expect show_anew(rows_of(tree), 4, "e", asks: true) == "src, …4, e, …6"
  expect show_anew(rows_of(tree, scores: [("a", -5)]), 4, "b", asks: true) == "src, a, b, …9"
}

test "asking changes nothing in a crowded display, or without a focus whose path fits" {
  asks = each(true, false)
  expect show_anew(rows_of(tree), 3, "e", asks) == "src, e ↑4 ↓0, …6"
  expect show_anew(rows_of(tree), 1, "e", asks) == "…12"
  expect show_anew(rows_of(tree), 4, none, asks) == "src, a, b, …9"
}

test "neighbors come before any bonus, in just the fold that asks" {
  var viewport = Viewport<Text>.new(bonus: 1000)
  rows = rows_of(tree, scores: [("a", 10), ("b", 10)])
  expect show(edit viewport, rows, 6, "e", asks: false) == "src, a, b, …2, e, …6"
  expect show(edit viewport, rows, 6, "e", asks: true) == "src, …3, d, e, f, …5"
  expect show(edit viewport, rows, 6, "e", asks: false) == "src, a, b, …2, e, …6"
}

// The neighbors of e score 1, and a and b are their rivals.
fn rivals_scoring(score: Int) -> List<Row<Text>> {
  rows_of(tree, scores: [("d", 1), ("f", 1), ("a", score), ("b", score)])
}

test "a neighbor counts as shown at the next fold" {
  var viewport = Viewport<Text>.new(bonus: 5)
  expect show(edit viewport, rivals_scoring(0), 6, "e", asks: true) == "src, …3, d, e, f, …5"
  expect show(edit viewport, rivals_scoring(6), 6, "e", asks: false) == "src, …3, d, e, f, …5"
  expect show(edit viewport, rivals_scoring(7), 6, "e", asks: false) == "src, a, b, …2, e, …6"
}

test "a closed row is the neighbor in place of the rows inside it" {
  var rows = rows_of(tree, closed: "src")
  for edit row in rows { row.score = -5 }
  expect show_anew(rows, 3, "docs", asks: true) == "src+8, docs, …2"
  expect show_anew(rows, 3, "docs", asks: false) == "…9, docs, …2"
}

test "the row after a closed focus is the first one past those inside it" {
  rows = rows_of(tree, closed: "src", scores: [("docs", -5)])
  expect show_anew(rows, 3, "src", asks: true) == "src+8, docs, …2"
  expect show_anew(rows, 3, "src", asks: false) == "src+8, …3"
}
