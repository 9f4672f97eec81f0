// Makes small trees whose ids are names, and writes their folds as text.

import outline { Line, Row, Viewport }

// Takes each row's name and depth, the names of the closed rows, and the scores that aren't 0.
pub fn rows_of(
  tree: [(Text, Int)],
  closed: Str = "",
  scores: [(Str, Int)] = [],
) -> List<Row<Text>> {
  tree.map(((id, depth)) => Row<Text> {
    id,
    depth,
    score: scores.sum(((name, score)) => if name == id { score } else { 0 }),
    is_closed: closed.words().has(id),
  })
}

pub fn index_of(rows: [Row<Text>], name: Str) -> Int {
  rows.find_where(row => row.id == name) else panic("the tree has no {name}")
}

// "…4" is a summary of four rows, and "core+5" is a closed row with five inside.
fn line_text(line: Line, rows: [Row<Text>]) -> Text {
  match line {
    :row(index, _) => rows[index].id
    :summary(_, count, _) => "…{count}"
    :crowded(index, _, above, below) => "{rows[index].id} ↑{above} ↓{below}"
    :closed(index, _, inside, 0, 0) => "{rows[index].id}+{inside}"
    :closed(index, _, inside, above, below) => "{rows[index].id}+{inside} ↑{above} ↓{below}"
  }
}

// Folds the rows, and returns the lines as text. `asks` is whether to ask for neighbors.
pub fn show(
  edit viewport: Viewport<Text>,
  rows: [Row<Text>],
  budget: Int,
  focus: Str? = none,
  asks: Bool = false,
) -> Text {
  lines = viewport.fold(rows, budget, focus.map(name => index_of(rows, name)), show_neighbors: asks)
  lines.map(line => line_text(line, rows)).join(", ")
}

// The same, for a viewport that remembers nothing.
pub fn show_anew(rows: [Row<Text>], budget: Int, focus: Str? = none, asks: Bool = false) -> Text {
  var viewport = Viewport<Text>.new(bonus: 5)
  show(edit viewport, rows, budget, focus, asks)
}
