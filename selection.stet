// Chooses the rows to show.

import ./layout
import ./search { Plan, Value }
import ./tree

pub spec fn has_ancestors(depths: [Int], shown: [Int]) -> Bool {
  every row in shown {
    every above in 0..row {
      if tree.is_ancestor(depths, above, row) { shown.has(above) }
    }
  }
}

// Returns the indexes of the rows to show, in ascending order.
pub fn choose_rows(depths: [Int], values: [Value], budget: Int, focus: Int?) -> List<Int> {
  require values.size == depths.size, budget >= 0
  proved require tree.is_tree(depths)
  proved require search.are_within(values, search.value_limit(depths.size))
  proved require if focus is some(row) { 0 <= row < depths.size }
  claim result.size <= budget
  claim tree.are_rows_in_order(result, depths.size)
  claim has_ancestors(depths, result)
  claim if focus is some(row) and depths[row] < budget { result.has(row) }
  claim if depths.size <= budget {
    every row in 0..depths.size { result.has(row) }
  }

  if depths.size <= budget { return List.filled_by(depths.size, row => row) }

  path = if focus is some(row) and depths[row] < budget { tree.path_to(depths, row) } else { [] }

  // Another row never saves a line, so if the path leaves no room for its own summaries, there's
  // nothing more to choose.
  if layout.lines_needed(path, depths.size) > budget { return path }
  best_rows(depths, values, path, budget - path.size)
}

// Goes down the tree, showing the path, and spending the spare lines as the plan says.
fn best_rows(depths: [Int], values: [Value], path: [Int], spare: Size) -> List<Int> {
  require values.size == depths.size
  proved require tree.is_tree(depths) and tree.is_path(depths, path)
  proved require search.are_within(values, search.value_limit(depths.size))
  claim result.size <= path.size + spare
  claim tree.are_rows_in_order(result, depths.size)
  claim has_ancestors(depths, result)
  claim every row in path { result.has(row) }

  plan = Plan(depths, values, path, spare)
  var shown = List<Int>(), row = 0, path_done = 0, lines_left: Int = spare, run_is_open = false
  while row < depths.size {
    invariant shown.size + max(lines_left, 0) <= path_done + spare
    invariant tree.are_rows_in_order(shown, row)
    invariant every above in 0..row {
      if tree.is_ancestor(depths, above, row) { shown.has(above) }
    }

    invariant every depth in 0..path_done { path[depth] < row and shown.has(path[depth]) }
    invariant path_done == path.size or row <= path[path_done]

    is_on_path = path.get(path_done) == row
    if is_on_path or (lines_left > 0 and plan.shows(row, lines_left, run_is_open)) {
      if is_on_path { path_done += 1 } else { lines_left -= 1 }
      shown.push(row)
      run_is_open = false
      row += 1
    } else {
      if not run_is_open { lines_left -= 1 }
      run_is_open = true
      row = tree.subtree_end(depths, row)
    }
  }

  shown
}
