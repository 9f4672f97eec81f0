// Rules that compare one fold with another. This file is only here for its proofs, and the
// package's users can't import it.

import ./layout
import ./listing
import ./outline { Refusal, Row, Viewport }
import ./tree

// If the ids are distinct, folding the same frame again gives the same lines.
pub fn holds_still(
  edit viewport: Viewport<Text>,
  rows: [Row<Text>],
  budget: Int,
  focus: Int?,
  show_neighbors: Bool,
) -> Bool fails Refusal {
  claim if succeeds and rows.all_distinct(row => row.id) { result }

  spec before = viewport
  first = viewport.fold(rows, budget, focus, show_neighbors)
  spec after = viewport
  second = viewport.fold(rows, budget, focus, show_neighbors)

  spec closing = outline.closing_for(rows, budget, focus)
  spec listed = outline.listed_rows(rows, closing)
  spec first_rows = outline.chosen_in(first, closing)
  spec second_rows = outline.chosen_in(second, closing)

  // Each choice is a list that code can hold, so it's among the rivals in the other fold's claims.
  prove first_rows.size <= first.size and second_rows.size <= second.size
  prove listed.size <= rows.size
  prove every row in first_rows { 0 <= row < rows.size }

  // So neither is more crowded than the other.
  prove layout.crowding(first_rows, listed.size, budget)
    == layout.crowding(second_rows, listed.size, budget)

  prove if rows.all_distinct(row => row.id) { first_rows == second_rows } by {
    if listed.size > budget {
      outline.listed_rows_are_remembered(after, rows, closing, first)
      outline.best_rows_stay_best(before, after, listed, first_rows, second_rows)
    }

    same_rows_are_equal(first_rows, second_rows, listed.size)
  }

  first == second
}

// With nothing marked as closed, the listed rows are the whole tree, and a position is an index. So
// the claims on a fold then say just what they would if rows couldn't be closed.
pub proof fn open_tree_is_listed_whole(rows: [Row<Text>], budget: Int, focus: Int?) {
  require every row in rows { not row.is_closed }

  spec closing = outline.closing_for(rows, budget, focus)
  claim identical(outline.listed_rows(rows, closing), rows)
  claim every index in 0..rows.size {
    closing.position(index) == index and closing.inside(index) == 0
  }

  listing.open_tree_is_listed(closing)
  outline.all_rows_are_listed(rows, closing)
}

proof fn same_rows_are_equal(a: [Int], b: [Int], size: Int) {
  require tree.are_rows_in_order(a, size) and tree.are_rows_in_order(b, size)
  require every row in 0..size { a.has(row) == b.has(row) }
  claim a == b

  prove every row in a { b.has(row) }
  prove every row in b { a.has(row) }

  same_members_sorted(a, b, (above, below) => above < below)
}
