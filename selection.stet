// Chooses the rows to show.

part proofs/counting, proofs/selection, proofs/crowded, proofs/neighbors, proofs/waste

import ./layout
import ./search { Plan, Problem, Value }
import ./tree

pub spec fn has_ancestors(depths: [Int], shown: [Int]) -> Bool {
  every row in shown {
    every above in 0..row {
      if tree.is_ancestor(depths, above, row) { shown.has(above) }
    }
  }
}

// A *neighborhood* is the rows in `first..=last`, which are the focus and any neighbors, together
// with their ancestors. An ancestor that isn't among those rows is an ancestor of the first.
spec fn is_in_neighborhood(depths: [Int], row: Int, first: Int, last: Int) -> Bool {
  first <= row <= last or tree.is_ancestor(depths, row, first)
}

// The lines that a neighborhood takes, with every summary.
spec fn neighborhood_lines(depths: [Int], first: Int, last: Int) -> Int {
  shown = range_list(0, depths.size).filter(row => is_in_neighborhood(depths, row, first, last))
  layout.lines_taken(shown, 0, depths.size)
}

// The focus's neighbors that there's room for. The row after it is tried first.
pub spec fn kept_neighbors(depths: [Int], budget: Int, focus: Int?, show_neighbors: Bool) -> [Int] {
  opaque

  claim every neighbor in result {
    show_neighbors
      and 0 <= neighbor < depths.size
      and (focus == neighbor - 1 or focus == neighbor + 1)
  }

  row = focus else return []
  if not (show_neighbors and 0 <= row < depths.size and depths[row] < budget) { return [] }
  keeps_after = row + 1 < depths.size and neighborhood_lines(depths, row, row + 1) <= budget
  keeps_before = row > 0 and neighborhood_lines(depths, row - 1, row + Int(keeps_after)) <= budget
  (if keeps_before { [row - 1] } else { [] }) + (if keeps_after { [row + 1] } else { [] })
}

// Whether these rows have each of the focus's neighbors that any choice has, if it has a line for
// every summary. The row before only gives way to the row after.
pub spec fn has_neighbors_that_fit(shown: [Int], depths: [Int], budget: Int, focus: Int?) -> Bool {
  opaque

  row = focus else return true
  every rival: List<Int> {
    if 0 <= row < depths.size
        and depths[row] < budget
        and is_allowed(rival, depths, budget, focus, [], 0) {
      (if row + 1 < depths.size and rival.has(row + 1) { shown.has(row + 1) })
        and if row > 0 and rival.has(row - 1) {
          shown.has(row - 1) or (shown.has(row + 1) and not rival.has(row + 1))
        }
    }
  }
}

// Whether these rows have their ancestors, include a focus whose path fits and these neighbors, and
// fit the budget with a line for each row, and for all but `crowding` of the summaries.
pub spec fn is_allowed(
  shown: [Int],
  depths: [Int],
  budget: Int,
  focus: Int?,
  neighbors: [Int],
  crowding: Int,
) -> Bool {
  has_ancestors(depths, shown)
    and (if focus is some(row) and 0 <= row < depths.size and depths[row] < budget {
      shown.has(row)
    })
    and (every row in neighbors { shown.has(row) })
    and layout.count_shown(shown, 0, depths.size) <= budget
    and layout.lines_taken(shown, 0, depths.size) <= budget + crowding
}

// The total value of the shown rows, from this one on.
pub spec fn total(values: [Value], shown: [Int], from: Int) -> Int {
  require from >= 0

  range_list(from, values.size).sum(row => if shown.has(row) { values[row] } else { 0 })
}

// Whether `a` has the first row that only one of the two has, if there is such a row.
pub spec fn is_earliest(a: [Int], b: [Int], size: Int) -> Bool {
  every row in 0..size {
    if b.has(row) and every above in 0..row { a.has(above) == b.has(above) } { a.has(row) }
  }
}

// Whether the shown rows have a higher total than the rival, or the same total and earlier rows.
pub spec fn wins(values: [Value], shown: [Int], rival: [Int]) -> Bool {
  total(values, shown, 0) > total(values, rival, 0)
    or (total(values, shown, 0) == total(values, rival, 0)
      and is_earliest(shown, rival, values.size))
}

// Returns the indexes of the rows to show, in ascending order. If there's a focus, its path fits.
pub fn choose_rows(
  depths: [Int],
  values: [Value],
  budget: Int,
  focus: Int?,
  show_neighbors: Bool,
) -> List<Int> {
  spec neighbors = kept_neighbors(depths, budget, focus, show_neighbors)

  require values.size == depths.size, budget >= 0
  proved require tree.is_tree(depths)
  proved require search.are_within(values, search.value_limit(depths.size))
  proved require if focus is some(row) { 0 <= row < depths.size and depths[row] < budget }
  claim result.size <= budget
  claim tree.are_rows_in_order(result, depths.size)
  claim has_ancestors(depths, result)
  claim if focus is some(row) { result.has(row) }
  claim every row in neighbors { result.has(row) }
  claim if depths.size <= budget {
    every row in 0..depths.size { result.has(row) }
  }

  claim if depths.size > budget {
    crowding = layout.crowding(result, depths.size, budget)
    is_allowed(result, depths, budget, focus, neighbors, crowding) and every rival: List<Int> {
      if is_allowed(rival, depths, budget, focus, neighbors, crowding) {
        wins(values, result, rival)
      }
    }
  }

  claim if layout.crowding(result, depths.size, budget) > 0 {
    crowding = layout.crowding(result, depths.size, budget)
    neighbors.is_empty() and every rival: List<Int> {
      not is_allowed(rival, depths, budget, focus, [], crowding - 1)
    }
  }

  if depths.size <= budget {
    all = List.filled_by(depths.size, row => row)

    // This spares each importer a long search.
    prove every row in 0..depths.size { all[row] == row and all.has(row) }
    return all
  }

  path = if focus is some(row) { tree.path_to(depths, row) } else { [] }

  // Every allowed choice is the path with some more rows.
  prove every rival: List<Int>, crowding: Int {
    if is_allowed(rival, depths, budget, focus, [], crowding) { extends(rival, depths, path) }
  }

  spare = budget - path.size
  shown = if layout.lines_needed(path, depths.size) > budget {
    proof crowded_path_keeps_no_neighbors(depths, path, budget, focus, show_neighbors)
    best_crowded_rows(depths, values, path, spare)
  } else if show_neighbors and not path.is_empty() {
    required = with_neighbors(depths, path, budget)
    best_rows(depths, values, required, budget - required.size)
  } else {
    best_rows(depths, values, path, spare)
  }

  proof count_is_size(shown, depths.size)
  prove every rival: List<Int> {
    if extends(rival, depths, path) {
      layout.lines_taken(path, 0, depths.size) <= layout.lines_taken(rival, 0, depths.size)
    }
  } by {
    another_row_never_saves_a_line(path, rival, depths.size)
  }

  shown
}

// Adds to the focus's path the neighbors that there's room for, with their ancestors.
fn with_neighbors(depths: [Int], path: [Int], budget: Int) -> List<Int> {
  proved require tree.is_tree(depths) and tree.is_path(depths, path) and 0 < path.size <= budget
  proved require layout.lines_taken(path, 0, depths.size) <= budget

  spec neighbors = kept_neighbors(depths, budget, path[path.size - 1], true)
  claim tree.are_rows_in_order(result, depths.size)
  claim result.size <= budget and layout.lines_taken(result, 0, depths.size) <= budget
  claim extends(result, depths, path) and extends(result, depths, neighbors)
  claim every rival: List<Int> {
    if extends(rival, depths, path) and extends(rival, depths, neighbors) {
      extends(rival, depths, result)
    }
  }

  focus = path[path.size - 1]
  proof path_is_a_neighborhood(depths, path)
  proof if focus + 1 < depths.size { neighborhood_grows(depths, path, focus, focus) }

  // A row's ancestors are all on the path to the row just above it. So the row after the focus
  // brings no others with it, and the path to the row before has all of the focus's.
  keeps_after =
    focus + 1 < depths.size and layout.lines_needed(path + [focus + 1], depths.size) <= budget
  after: List<Int> = if keeps_after { [focus + 1] } else { [] }
  if focus > 0 {
    before = tree.path_to(depths, focus - 1)
    proof neighborhood_grows(depths, before, focus - 1, focus - 1)
    proof if keeps_after {
      neighborhood_grows(depths, before + [focus], focus - 1, focus)
    }

    with_before = before + [focus] + after
    if layout.lines_needed(with_before, depths.size) <= budget {
      proof neighborhood_adds_neighbors(depths, path, neighbors, with_before, focus)
      return with_before
    }
  }

  proof neighborhood_adds_neighbors(depths, path, neighbors, path + after, focus)
  path + after
}

// Chooses the rows when the path leaves no room for all of its own summaries. Another row never
// saves a line, and only a row that's a hidden run by itself doesn't need one more. So the best of
// those get the spare lines, in place of their summaries.
fn best_crowded_rows(depths: [Int], values: [Value], path: [Int], spare: Size) -> List<Int> {
  require values.size == depths.size
  proved require tree.are_rows_in_order(path, depths.size) and has_ancestors(depths, path)
  claim result.size <= path.size + spare
  claim tree.are_rows_in_order(result, depths.size) and extends(result, depths, path)
  claim layout.lines_taken(result, 0, depths.size) == layout.lines_taken(path, 0, depths.size)
  claim every rival: List<Int> {
    if extends(rival, depths, path)
        and layout.count_shown(rival, 0, depths.size) <= path.size + spare
        and layout.lines_taken(rival, 0, depths.size) <= layout.lines_taken(path, 0, depths.size) {
      wins(values, result, rival)
    }
  }

  worth_showing = lone_rows(path, depths.size).filter(row => values[row] >= 0)
  var shown = highest_rows(worth_showing, values, spare)
  spec picked = shown
  shown.extend(path)
  shown.sort()
  proof permutation_distinct(shown, picked + path, row => row)
  proof picked_rows_are_best(depths, values, path, picked, shown, spare)
  shown
}

// Returns up to `count` of these rows, with the highest values. Of equal rows, the earlier ones
// win.
fn highest_rows(rows: [Int], values: [Value], count: Size) -> List<Int> {
  proved require tree.are_rows_in_order(rows, values.size)
  claim result.size == min(rows.size, count) and result.all_distinct(row => row)
  claim every row in result { rows.has(row) }
  claim every left_out in rows {
    result.has(left_out)
      or (result.size == count and every row in result { outranks(values, row, left_out) })
  }

  var ranked = rows.sorted_by(row => (-values[row], row))
  ranked.truncate(count)
  ranked
}

// The rows that would each have a summary to themselves, if only the path were shown.
fn lone_rows(path: [Int], tree_size: Size) -> List<Int> {
  proved require tree.are_rows_in_order(path, tree_size)
  claim tree.are_rows_in_order(result, tree_size)
  claim every row: Int { result.has(row) == layout.is_lone(path, tree_size, row) }

  var lone = List<Int>(), next = 0
  for row in path {
    if row == next + 1 { lone.push(next) }
    next = row + 1
  }

  if tree_size == next + 1 { lone.push(next) }
  lone
}

// Goes down the tree, showing the required rows, and spending the spare lines as the plan says.
fn best_rows(depths: [Int], values: [Value], required: [Int], spare: Size) -> List<Int> {
  require values.size == depths.size
  proved require tree.is_tree(depths)
  proved require tree.are_rows_in_order(required, depths.size) and has_ancestors(depths, required)
  proved require layout.lines_taken(required, 0, depths.size) <= required.size + spare
  proved require search.are_within(values, search.value_limit(depths.size))
  claim result.size <= required.size + spare
  claim tree.are_rows_in_order(result, depths.size)
  claim has_ancestors(depths, result)
  claim every row in required { result.has(row) }
  claim layout.lines_taken(result, 0, depths.size) <= required.size + spare
  claim every rival: List<Int> {
    if extends(rival, depths, required)
        and layout.lines_taken(rival, 0, depths.size) <= required.size + spare {
      wins(values, result, rival)
    }
  }

  spec problem = Problem { depths, values, required }
  plan = Plan(depths, values, required, spare)
  var shown = List<Int>(), row = 0, required_done = 0, lines_left: Int = spare, run_is_open = false
  while row < depths.size {
    invariant shown.size + max(lines_left, 0) <= required_done + spare
    invariant every above in 0..row {
      if tree.is_ancestor(depths, above, row) { shown.has(above) }
    }

    invariant every i in 0..required_done { required[i] < row and shown.has(required[i]) }
    invariant required_done == required.size or row <= required[required_done]
    invariant shown + walk(problem, row, lines_left, run_is_open) == walk(problem, 0, spare, false)

    is_required = required.get(required_done) == row
    if is_required or (lines_left > 0 and plan.shows(row, lines_left, run_is_open)) {
      if is_required { required_done += 1 } else { lines_left -= 1 }
      shown.push(row)
      run_is_open = false
      row += 1
    } else {
      if not run_is_open { lines_left -= 1 }
      run_is_open = true
      row = tree.subtree_end(depths, row)
    }
  }

  proof walk_is_best(problem, shown, spare)
  shown
}
