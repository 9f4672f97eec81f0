// Rules that compare one fold with another. This file is only here for its proofs, and the
// package's users can't import it.

import ./layout
import ./outline { Refusal, Row, Viewport }

// If the ids are distinct, folding the same frame again gives the same lines.
pub fn holds_still(
  edit viewport: Viewport<Text>,
  rows: [Row<Text>],
  budget: Int,
  focus: Int?,
) -> Bool fails Refusal {
  claim if succeeds and rows.all_distinct(row => row.id) { result }

  first = viewport.fold(rows, budget, focus)
  second = viewport.fold(rows, budget, focus)
  first == second
}
