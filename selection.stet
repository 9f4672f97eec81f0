// Chooses the rows to show.

import ./layout
import ./search { Plan, Value }
import ./tree

// Returns the indexes of the rows to show, in ascending order.
pub fn choose_rows(depths: [Int], values: [Value], budget: Int, focus: Int?) -> List<Int> {
  require values.size == depths.size

  if depths.size <= budget { return List.filled_by(depths.size, row => row) }

  path = if focus is some(row) and depths[row] < budget { tree.path_to(depths, row) } else { [] }

  // Another row never saves a line, so if the path leaves no room for its own summaries, there's
  // nothing more to choose.
  if layout.lines_needed(path, depths.size) > budget { return path }
  best_rows(depths, values, path, budget - path.size)
}

// Goes down the tree, showing the path, and spending the spare lines as the plan says.
fn best_rows(depths: [Int], values: [Value], path: [Int], spare: Size) -> List<Int> {
  plan = Plan(depths, values, path, spare)
  var shown = List<Int>(), row = 0, path_done = 0, lines_left: Int = spare, run_is_open = false
  while row < depths.size {
    is_on_path = path.get(path_done) == row
    if is_on_path or (lines_left > 0 and plan.shows(row, lines_left, run_is_open)) {
      if is_on_path { path_done += 1 } else { lines_left -= 1 }
      shown.push(row)
      run_is_open = false
      row += 1
    } else {
      if not run_is_open { lines_left -= 1 }
      run_is_open = true
      row = tree.subtree_end(depths, row)
    }
  }

  shown
}
