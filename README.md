# outline
This Stet package chooses which rows of a large hierarchy to show in a fixed number of lines, as a live build display or a search sidebar has to. You give it a tree with a score for each row. It shows the most valuable rows with their ancestors, and summarizes the rest. It favors the rows that it showed last time, so that the display doesn't flicker.

## Folding a tree
Add the package to a tool, a web page or a library with `stet add DIR scope/outline`, where DIR is this folder. Then make a `Viewport`, and call its `fold` for each frame that you draw. This program folds six rows into four lines:

```stet
import scope/outline { Row, Viewport }

fn main() {
  // The rows are in display order, so each is followed by its descendants.
  rows: List<Row<Text>> = [
    Row { id: "app", depth: 0 },
    Row { id: "args.c", depth: 1 },
    Row { id: "help.c", depth: 1 },
    Row { id: "main.c", depth: 1, score: 100 },
    Row { id: "docs", depth: 0 },
    Row { id: "guide.md", depth: 1 },
  ]

  // Keep the viewport between frames, since it remembers what it showed.
  var viewport = Viewport<Text>.new(bonus: 5)
  for line in viewport.fold(rows, budget: 4, focus: 0) {
    text = match line {
      :row(index, _) => rows[index].id
      :summary(_, count, _) => "… {count} more"
      :crowded(index, _, above, below) => "{rows[index].id} (↑{above} ↓{below})"
      :closed(index, _, inside, 0, 0) => "{rows[index].id} (+{inside})"
      :closed(index, _, inside, above, below) => "{rows[index].id} (+{inside} ↑{above} ↓{below})"
    }

    Console.print("{"  ".repeat(line.depth())}{text}")
  }
}
```
```text
app
  … 2 more
  main.c
… 2 more
```

Each row has an `id`, which identifies it from one frame to the next, and a `depth`, which is 0 for a root and otherwise one more than its parent's. Its `score` is what it's worth to show the row, and is 0 if you leave it out.

`budget` is the most lines that you have room for. `focus` is optional, and is the index of a row that has to be shown. That row and its ancestors are the focus's *path*. If the path has more rows than the budget has lines, the tree is folded as if there were no focus.

## The kinds of line
`fold` returns the lines from top to bottom. A *run* is a stretch of rows that are hidden one after another.

| Line | What it is |
|-|-|
| `:row(index, depth)` | This shows the row at `rows[index]`. |
| `:summary(first, count, depth)` | This stands for a run of `count` rows, starting at `rows[first]`. One summary covers a whole run, across depths, and is as deep as its shallowest row. |
| `:crowded(index, depth, above, below)` | This shows a row, and counts the runs directly above and below it that have no summary. You only get these when the focus's path fits but its summaries don't. |
| `:closed(index, depth, inside, above, below)` | This shows [a closed row](#closing-a-branch), with the number of rows inside it. `above` and `below` are as for `:crowded`, and are 0 unless the line is crowded too. |

Every line has the methods `depth()`, `shown_row()` and `hidden_count()`. The rows that a line hides are all those that it counts, whether they're above, inside or below.

## How rows are chosen
A tree that fits is shown whole, whatever its scores. Otherwise `fold` shows the set of rows with the highest total score that has the focus and fits the budget. Each row takes a line, and so does each of its ancestors and each run. A negative score counts against the total, so it can leave lines unused.

If the focus's path fits but its summaries don't, as few of them as possible are crowded, and no more are crowded to make room for a valuable row. So a crowded display only shows a row that's off the path if it would otherwise be a run by itself.

A row has the viewport's `bonus` added to its score if the last fold showed its id and its score in this fold is above 0. That stops rows that matter from trading places, so make the bonus about as large as the changes in score that you want ignored. Give a score of 0 to rows that don't matter, such as folders and finished steps. They get no bonus, so they hold still only until their lines can be put to better use.

Whole sets are compared, so a new row has to beat the scores and bonuses of all the rows that it pushes out, and with its ancestors and summaries it can push out several. If most of your rows score above 0, keep the bonus small next to the scores that have to be seen.

If two sets have the same total, the one with more of the last fold's rows wins, whatever those rows score, and even with a bonus of 0. If that's a tie too, the one with the earlier rows wins. So if last time's rows no longer fit together, one of them can lose to a set that only equals its bonus.

Give each row an id of its own, or the display can change when nothing else has. Repeated ids are accepted, and those rows share the bonus where their scores are above 0.

## Closing a branch
Set `is_closed` on a row to hide the rows *inside* it, which are all of its descendants, even if there are lines to spare. The viewport doesn't remember the mark, so set it in each frame. It does nothing on a row with none inside.

```stet
import scope/outline { Row, Viewport, hidden_hits }

fn main() {
  rows: List<Row<Text>> = [
    Row { id: "src", depth: 0 },
    Row { id: "main.c", depth: 1 },
    Row { id: "tests", depth: 0, is_closed: true },
    Row { id: "args.test", depth: 1, score: 100 },
    Row { id: "help.test", depth: 1 },
    Row { id: "main.test", depth: 1, score: 100 },
  ]

  var viewport = Viewport<Text>.new(bonus: 5)
  for line in viewport.fold(rows, budget: 20) {
    var text = "  ".repeat(line.depth())
    text.add(if line.shown_row() is some(index) { rows[index].id } else { "…" })
    if line.hidden_count() > 0 { text.add(" (+{line.hidden_count()})") }

    hits = hidden_hits(line, rows)
    if hits.best is some(index) { text.add(" {hits.count} failed, such as {rows[index].id}") }
    Console.print(text)
  }
}
```
```text
src
  main.c
tests (+3) 2 failed, such as args.test
```

A closed row that's shown takes one `:closed` line, and the next run starts after the rows inside it. If it's hidden, its run counts it and every row inside. Indexes are always those of the whole tree.

Rows are chosen as described above, from those that aren't inside closed rows. If those all fit, they're all shown. A closed row scores the highest of its own score and all of those inside it, so closing a folder doesn't bury a failure. That's also the score that decides whether it gets the bonus. The rows inside don't count as shown at the next fold.

The focus opens the closed rows that it's inside, for that fold alone, and they then have their own scores. A closed row that has the focus itself stays closed, and a focus whose path doesn't fit opens nothing.

`hidden_hits(line, rows)` says what's behind a line of any kind. It gives the `count` of the hidden rows that score above 0, and the index of the `best` of them, or none. It goes by each row's own score, with no bonus, and the earliest wins a tie. Pass it the rows that you folded, since it reads the hidden ones on each call.

## The focus's neighbors
Pass `show_neighbors: true` to see where an arrow key will take the focus. Its *neighbors* are the row just before it and the row just after it in display order, at any depth. The viewport doesn't remember that you asked, so ask in each frame.

```stet
import scope/outline { Row, Viewport }

fn main() {
  rows = List.filled_by(100, id => Row { id, depth: 0 })
  var viewport = Viewport<Int>.new(bonus: 5)
  for line in viewport.fold(rows, budget: 5, focus: 40, show_neighbors: true) {
    Console.print(match line.shown_row() {
      some(index) => "row {index}"
      none => "… {line.hidden_count()} more"
    })
  }
}
```
```text
… 39 more
row 39
row 40
row 41
… 58 more
```

The row after is *kept* if it fits with the focus, their ancestors and a line for every summary. The row before is then kept if it fits on the same terms, along with the row after if that was kept. So no summary is crowded for a neighbor, and one with no room is an ordinary row. With no focus, or one whose path doesn't fit, asking changes nothing.

A kept neighbor is shown whatever its score, and comes before any other row's score or bonus. The other rows are chosen as described above, from the sets that have the kept neighbors. At the next fold, a neighbor counts as shown, like any other row.

Closed rows aren't opened for a neighbor, and the rows inside them are skipped. So the row before can be a closed row, and the row after a closed focus is the first one past those inside it.

## Bad input
`fold` fails with one of these, and leaves the viewport as it was:
- `:misplaced_row` means that a depth is negative or a row has no parent, even if it's inside a closed row.
- `:no_such_focus` means that the focus isn't a row's index.
- `:no_room` means that the budget is negative, or that it's 0 and there are rows.

`Viewport.new` panics if the bonus is negative, since that could make the display alternate forever. If your bonus comes from outside, such as a setting, check it first. `hidden_hits` panics if the line counts rows that aren't there.

## Time and memory
Unless the whole tree fits, time and memory grow with the rows times the budget. Rows inside closed rows don't count toward that, and are only read. Memory also grows with the tree's depth, by up to about 16 bytes for each level times each line of the budget. The package sets no limit on either. A fold that asks for neighbors takes about as long as one that doesn't.

These are rough figures for one core, and the memory includes the rows themselves. bench/main.stet times the first three.

| Tree | Budget | Time | Memory |
|-|-|-|-|
| 5,000 rows | 20 | 0.5 ms | 1 MB |
| A million rows | 50 | 0.25 s | 100 MB |
| 3,000 closed roots with a million rows inside | 2,000 | 40 ms | 35 MB |
| 20,000 rows, 40 levels deep | 19,999 | 1.5 s | 400 MB |
| 20,000 rows whose depths rise to 9,999 and fall back a level at a time | 19,999 | 3 s | 3.4 GB |

## Importing the package
Your program proves some of the package's claims again, for its own type of id. So its first release takes about 10 to 30 seconds on four cores, or up to a minute on one. A web page takes about twice as long, counting `stet add`. Later releases reuse those proofs.

Your own proofs can rely on the claims about the budget, the ancestors, the focus and the counts. Those about neighbors and which rows are chosen use private definitions, so your proofs may not be able to use them.

Under `must only panic explicitly`, `rows[index]` needs no check if the index came from a line. `must not panic` is too strict, since it rules out the panics that this page describes.

Your library's `export fn` can return lines, hits and refusals to JavaScript, Python or Rust. A line arrives as its case and values, without its three methods.

## What's proved
These are claims in outline.stet, hits.stet and proved.stet. They hold for every tree, budget, focus, score, bonus and history, whichever rows are closed, and whether or not you ask for neighbors. They say nothing about the answer to a call that panics. The package proves them for ids of Int and of Text, or just of Text for a repeated frame.

Call a row *listed* if it isn't inside a row that's closed in this fold. A closed row's score below is the highest of its own and those inside it.

**What you see**
- The result never has more lines than the budget.
- Every shown row has its ancestors shown.
- The focus is shown whenever the budget has a line for it and for each of its ancestors.
- If you ask for neighbors, the listed row after the focus is shown whenever it fits with the focus, their ancestors and a line for every summary. So is the listed row before, but if the row after is shown, it has to fit along with that one.
- No row is shown from inside a row that's marked as closed, unless the focus is inside that row too and its path fits.
- A shown row that's closed and has rows inside gets a `:closed` line, with their number. No other row gets one.
- The shown rows plus the hidden counts, including those inside closed rows, equal the size of the tree. Each row is accounted for exactly once, in order, and each line has the depth that's described above.
- If the listed rows fit, just those are shown. If they don't fit and none has a negative score, every line is used.
- Each run of hidden rows is counted in one place.
- `hidden_hits` counts just the rows that the line hides and whose own scores are above 0. Its `best` is the one that scores highest, or none if the count is 0. The earliest wins a tie.

**Which rows are chosen,** when the listed rows don't fit. Call a set of listed rows *allowed* if it has its rows' ancestors, has the focus if the focus's path fits, has any [neighbors that are kept](#the-focuss-neighbors), and fits the budget with a line for each row and each summary. If there's no such set, the allowed ones are those that leave the fewest summaries without a line.

A set's *total* is the sum of its scores, plus the bonus for each of its rows that was shown last time and scores above 0 now.
- You get an allowed set. It only has crowded lines if some summary has no line, and then every line is used.
- No neighbor is kept unless you ask and the focus's path fits. None is kept in a crowded result, so asking never crowds a summary.
- No allowed set has a higher total than the one that you get.
- So if no listed row from last time scores above 0 now, no allowed set has a higher sum of scores, however large the bonus is.
- If totals tie, the set with more of last time's rows wins, whatever those rows score. If that's a tie too, the earlier rows win.
- So if the listed rows from last time are still an allowed set, they all stay, unless a change gains more in scores than it loses in bonuses.
- No line is spent on a summary of one listed row, unless that row's score is negative.

**From one call to the next**
- A new viewport remembers nothing. After a fold, it remembers the ids of just the rows that it showed, and its bonus never changes.
- No viewport has a negative bonus.
- If the ids are distinct, folding the same frame again, asking for neighbors both times or neither, gives the same lines.
- `fold` only refuses the bad input that's listed above, the reason given is true, and a refusal leaves the viewport as it was.
- A fold always ends, with no overflow or bad index. It can still run out of memory, and it panics if the rows times the budget is too large for any memory to hold.

The terms that the claims use are in terms.stet, and the longer arguments are in proofs/.

## What's only tested
- In a crowded result, the right summaries still get a line, and the right row counts each of the others, as NOTES.md describes. An open row with nothing to count is a plain `:row`.
- A refusal names the first misplaced row, and each refusal has the right text.
- `depth()`, `shown_row()` and `hidden_count()` return what a line holds. The claims read the lines through them.
- `Viewport.new` accepts any bonus of 0 or more, and its panic names a negative one.
- `fold` doesn't panic for a tree and budget that memory can hold, and `hidden_hits` only panics for a line that counts rows that aren't there.
- A program that imports the package can be proved and released, whatever its type of id, and others can add a library that imports it.

`stet test` compares whole results with two models that share no code with the package. One tries every set of rows, on every shape of tree up to 7 rows with each budget and focus, and on random sequences of frames of up to 10 rows. The other goes up to 300 rows, to 140 lines, and to crowded displays that are 40 levels deep. With closed rows, they cover every way to close the rows of a tree of up to 5, and random sequences of frames of up to about 230 rows. The small trees are all tried with neighbors too, as are random frames of up to about 120 rows in which the focus walks down.

`stet test --scripts` releases new projects that import the package, starting from an empty cache. It checks that the examples on this page print what's shown. It also tries tools with several types of id, a web page, a library that a tool adds, and one that JavaScript, Python and Rust call, and checks that no claim or generic guard is proved on terms that importers don't get. Two scripts are run by hand: slow/id_kinds.sh tries a tool, a page and a library with each of 47 kinds of id, and slow/web_app.sh tries a page with a server.

Time and memory aren't proved. Trees of 100,000 rows are tested, as are a million rows inside closed ones and a million roots with neighbors, and bench/main.stet is run by hand.
