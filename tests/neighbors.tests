// The rows on either side of the focus, in a tree of twelve.

import outline { Line, Row, Viewport }

const names: List<Text> = ["src", "a", "b", "c", "d", "e", "f", "g", "h", "docs", "guide", "faq"]

// The roots are src and docs. This takes the scores that aren't 0, and the names of closed rows.
fn rows_with(scores: [(Str, Int)] = [], closed: Str = "") -> List<Row<Text>> {
  names.map(id => Row<Text> {
    id,
    depth: Int(id != "src" and id != "docs"),
    score: scores.sum(((name, score)) => if name == id { score } else { 0 }),
    is_closed: closed.words().has(id),
  })
}

fn index_of(name: Str) -> Int {
  names.find_where(id => id == name) else panic("the tree has no {name}")
}

// "…4" is a summary of four rows, and "src+8" is a closed row with eight inside.
fn line_text(line: Line) -> Text {
  match line {
    :row(index, _) => names[index]
    :summary(_, count, _) => "…{count}"
    :crowded(index, _, above, below) => "{names[index]} ↑{above} ↓{below}"
    :closed(index, _, inside, 0, 0) => "{names[index]}+{inside}"
    :closed(index, _, inside, above, below) => "{names[index]}+{inside} ↑{above} ↓{below}"
  }
}

fn show(
  edit viewport: Viewport<Text>,
  rows: [Row<Text>],
  budget: Int,
  focus: Str?,
  asks: Bool = true,
) -> Text {
  viewport.fold(rows, budget, focus.map(index_of), show_neighbors: asks).map(line_text).join(", ")
}

fn show_anew(rows: [Row<Text>], budget: Int, focus: Str?, asks: Bool = true) -> Text {
  var viewport = Viewport<Text>.new(bonus: 5)
  show(edit viewport, rows, budget, focus, asks)
}

test "the rows on either side of the focus are shown if they're asked for" {
  expect show_anew(rows_with(), 6, "e") == "src, …3, d, e, f, …5"
  expect show_anew(rows_with(), 6, "e", asks: false) == "src, a, b, …2, e, …6"
}

test "a neighbor can be at any depth, and the first and last rows have only one" {
  expect show_anew(rows_with(), 6, "h") == "src, …6, g, h, docs, …2"
  expect show_anew(rows_with([("guide", 10)]), 5, "src") == "src, a, b, c, …8"
  expect show_anew(rows_with([("guide", -5)]), 4, "faq") == "…9, docs, guide, faq"
}

test "the row before needs room for its own ancestors" {
  expect show_anew(rows_with([("src", -5)]), 6, "docs") == "src, …7, h, docs, guide, faq"
  expect show_anew(rows_with([("src", -5)]), 5, "docs") == "…9, docs, guide, faq"
}

test "neighbors come before any score, and the best rows get the other lines" {
  rows = rows_with([("d", -5), ("f", -5), ("a", 100)])
  expect show_anew(rows, 6, "e") == "src, …3, d, e, f, …5"
  expect show_anew(rows, 7, "e") == "src, a, …2, d, e, f, …5"

  extremes = rows_with([("d", Int.min_value()), ("f", Int.min_value()), ("a", Int.max_value())])
  expect show_anew(extremes, 6, "e") == "src, …3, d, e, f, …5"
}

test "the row after is the first to get room, and no summary is crowded for either" {
  expect show_anew(rows_with([("d", each(0, 100))]), 5, "e") == "src, …4, e, f, …5"
  expect show_anew(rows_with(), 4, "e") == "src, …4, e, …6"
  expect show_anew(rows_with([("a", -5)]), 4, "b") == "src, a, b, …9"
}

test "asking changes nothing in a crowded display, or without a focus whose path fits" {
  asks = each(true, false)
  expect show_anew(rows_with(), 3, "e", asks) == "src, e ↑4 ↓0, …6"
  expect show_anew(rows_with(), 1, "e", asks) == "…12"
  expect show_anew(rows_with(), 4, none, asks) == "src, a, b, …9"
}

test "neighbors come before any bonus, in just the fold that asks" {
  var viewport = Viewport<Text>.new(bonus: 1000)
  rows = rows_with([("a", 10), ("b", 10)])
  expect show(edit viewport, rows, 6, "e", asks: false) == "src, a, b, …2, e, …6"
  expect show(edit viewport, rows, 6, "e") == "src, …3, d, e, f, …5"
  expect show(edit viewport, rows, 6, "e", asks: false) == "src, a, b, …2, e, …6"
}

// The neighbors of e score 1, and a and b are their rivals.
fn rivals_scoring(score: Int) -> List<Row<Text>> {
  rows_with([("d", 1), ("f", 1), ("a", score), ("b", score)])
}

test "a neighbor counts as shown at the next fold" {
  var viewport = Viewport<Text>.new(bonus: 5)
  expect show(edit viewport, rivals_scoring(0), 6, "e") == "src, …3, d, e, f, …5"
  expect show(edit viewport, rivals_scoring(6), 6, "e", asks: false) == "src, …3, d, e, f, …5"
  expect show(edit viewport, rivals_scoring(7), 6, "e", asks: false) == "src, a, b, …2, e, …6"
}

test "a closed row is the neighbor in place of the rows inside it" {
  var rows = rows_with(closed: "src")
  for edit row in rows { row.score = -5 }
  expect show_anew(rows, 3, "docs") == "src+8, docs, …2"
  expect show_anew(rows, 3, "docs", asks: false) == "…9, docs, …2"
}

test "the row after a closed focus is the first one past those inside it" {
  rows = rows_with([("docs", -5)], closed: "src")
  expect show_anew(rows, 3, "src") == "src+8, docs, …2"
  expect show_anew(rows, 3, "src", asks: false) == "src+8, …3"
}
