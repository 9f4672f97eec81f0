// Chooses the rows to show.

import ./search { Plan, Value }
import ./tree

// Returns the indexes of the rows to show, in ascending order.
pub fn choose_rows(depths: [Int], values: [Value], budget: Int) -> List<Int> {
  require values.size == depths.size

  if depths.size <= budget { return List.filled_by(depths.size, row => row) }
  best_rows(depths, values, budget)
}

// Goes down the tree, and shows or hides each row as the plan says.
fn best_rows(depths: [Int], values: [Value], budget: Size) -> List<Int> {
  plan = Plan(depths, values, budget)
  var shown = List<Int>(), row = 0, lines_left: Int = budget, run_is_open = false
  while row < depths.size {
    if lines_left > 0 and plan.shows(row, lines_left, run_is_open) {
      shown.push(row)
      lines_left -= 1
      run_is_open = false
      row += 1
    } else {
      if not run_is_open { lines_left -= 1 }
      run_is_open = true
      row = tree.subtree_end(depths, row)
    }
  }

  shown
}
