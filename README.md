# outline
Chooses which rows of a large hierarchy to show in a fixed number of lines, as a live build display or a search sidebar has to. It keeps the most valuable rows with their ancestors, and summarizes the rest.

Add it to a Stet project with `stet add DIR scope/outline`, where DIR is this folder.

```stet
import scope/outline { Row, Viewport }

fn main() {
  // The rows are in display order, so each is followed by its descendants.
  rows: List<Row<Text>> = [
    Row { id: "app", depth: 0 },
    Row { id: "args.c", depth: 1 },
    Row { id: "help.c", depth: 1 },
    Row { id: "main.c", depth: 1, score: 100 },
    Row { id: "docs", depth: 0 },
    Row { id: "guide.md", depth: 1 },
  ]

  // Keep the viewport between frames, since it remembers what it showed.
  var viewport = Viewport<Text>.new(bonus: 5)
  for line in viewport.fold(rows, budget: 4, focus: 0) {
    text = match line {
      :row(index, _) => rows[index].id
      :summary(_, count, _) => "… {count} more"
      :crowded(index, _, above, below) => "{rows[index].id} (↑{above} ↓{below})"
    }

    Console.print("{"  ".repeat(line.depth())}{text}")
  }
}
```
```text
app
  … 2 more
  main.c
… 2 more
```

demo/main.stet is a longer example. It flattens a nested tree, and follows a build of 2,045 steps in twenty lines.

## How rows are chosen
A tree that fits is shown whole. Otherwise `fold` returns the set of rows with the highest total score that fits in `budget` lines. Each row takes a line, and so does each of its ancestors and each run of hidden rows. A row whose id the last fold showed has `bonus` added to its score, so give it the size of a change that isn't worth redrawing for. `focus` is optional, and is an index into `rows`.

| Line | What it is |
|-|-|
| `:row(index, depth)` | The row at `rows[index]`. |
| `:summary(first, count, depth)` | `count` hidden rows, starting at `rows[first]`. It's as deep as the shallowest of them. |
| `:crowded(index, depth, above, below)` | A row, with the counts of the rows hidden directly above and below it. You only get these when the focus and its ancestors fit but their summaries don't. |

Every line has `depth()`, `shown_row()` and `hidden_count()`.

`fold` fails with `:misplaced_row` if a depth is negative or a row has no parent, with `:no_such_focus` if the focus isn't a row's index, and with `:no_room` if the budget is negative, or is 0 and there are rows.

Unless the whole tree fits, time and memory grow with the rows times the budget. On one core, bench/main.stet folds 5,000 rows into 20 lines in about 0.5 ms, and a million rows into 50 lines in about 0.25 s.

## What's proved
These hold for every tree, budget, focus, score and history. The proofs are checked for ids of Int and Text.
- The result never has more lines than the budget.
- Every shown row has its ancestors shown.
- The focus is shown whenever the budget has a line for it and for each of its ancestors.
- The shown rows plus the hidden counts equal the size of the tree. Each row is accounted for exactly once, in order, and each line has the depth that's described above.
- Only the bad input that's listed above is refused, and a refusal leaves the viewport as it was.
- A fold always ends, with no overflow or bad index. It can still run out of memory, and it panics if the rows times the budget is too large for any memory to hold.

## What's only tested
That the rows are the most valuable ones, that the bonus goes to the right rows, that each hidden run gets a single summary, and that a line is only crowded when it has to be. The tests compare these with a model that tries every set of rows, on every shape of tree up to 7 rows with each budget and focus, and on random sequences of frames of up to 10 rows. Which reason a refusal gives is tested by examples.
