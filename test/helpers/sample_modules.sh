# Prints the Stet modules that more than one script builds.

# Prints a module whose `line_count` folds one root into three lines. It takes the type of id, one
# of its values, and any declaration that it needs.
one_root() {
  cat <<END
import scope/outline { Row, Viewport }

${3-}
type Id = $1

pub fn line_count() -> Int {
  rows: List<Row<Id>> = [Row { id: $2, depth: 0 }]
  var viewport = Viewport<Id>.new(bonus: 5)
  lines = viewport.fold(rows, budget: 3) catch _ { return 0 }
  lines.size
}
END
}

# Prints a module that can fold the tree in README.md's first example.
first_tree() {
  cat <<'END'
import scope/outline { Line, Refusal, Row, Viewport }

const rows: List<Row<Text>> = [
  Row { id: "app", depth: 0 },
  Row { id: "args.c", depth: 1 },
  Row { id: "help.c", depth: 1 },
  Row { id: "main.c", depth: 1, score: 100 },
  Row { id: "docs", depth: 0 },
  Row { id: "guide.md", depth: 1 },
]

fn fold_rows(budget: Int, focus: Int) -> List<Line> fails Refusal {
  var viewport = Viewport<Text>.new(bonus: 5)
  viewport.fold(rows, budget, focus)
}
END
}

# Prints a module whose Sidebar has a paragraph for each of that tree's four lines.
sidebar() {
  first_tree
  cat <<'END'

fn labels() -> List<Text> {
  lines = fold_rows(budget: 4, focus: 0) catch refusal { return ["{refusal}"] }
  lines.map(line => match line.shown_row() {
    some(index) => "{rows[index].id} at {line.depth()}"
    none => "{line.hidden_count()} more at {line.depth()}"
  })
}

view Sidebar() {
  for label in labels() { <p>{label}</p> }
}
END
}
