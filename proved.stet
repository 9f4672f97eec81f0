// Rules that compare one fold with another. This file is only here for its proofs, and the
// package's users can't import it.

import ./layout
import ./outline { Refusal, Row, Viewport }
import ./tree

// If the ids are distinct, folding the same frame again gives the same lines.
pub fn holds_still(
  edit viewport: Viewport<Text>,
  rows: [Row<Text>],
  budget: Int,
  focus: Int?,
) -> Bool fails Refusal {
  claim if succeeds and rows.all_distinct(row => row.id) { result }

  spec before = viewport
  first = viewport.fold(rows, budget, focus)
  spec after = viewport
  second = viewport.fold(rows, budget, focus)

  spec first_rows = layout.shown_rows(first)
  spec second_rows = layout.shown_rows(second)
  prove if rows.all_distinct(row => row.id) { first_rows == second_rows } by {
    if rows.size > budget {
      outline.best_rows_stay_best(before, after, rows, first_rows, second_rows)
    }

    same_rows_are_equal(first_rows, second_rows, rows.size)
  }

  first == second
}

proof fn same_rows_are_equal(a: [Int], b: [Int], size: Int) {
  require tree.are_rows_in_order(a, size) and tree.are_rows_in_order(b, size)
  require every row in 0..size { a.has(row) == b.has(row) }
  claim a == b

  prove every row in a { b.has(row) }
  prove every row in b { a.has(row) }

  same_members_sorted(a, b, (above, below) => above < below)
}
