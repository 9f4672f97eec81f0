// A tree is given as the depths of its rows, in the order that they're displayed. A row's
// descendants are the deeper rows that directly follow it.

// Whether the row is a root, or is directly under a row above it.
pub spec fn has_place(depths: [Int], row: Int) -> Bool {
  0 <= depths[row] <= if row == 0 { 0 } else { depths[row - 1] + 1 }
}

pub spec fn is_tree(depths: [Int]) -> Bool {
  every row in 0..depths.size { has_place(depths, row) }
}

pub spec fn is_ancestor(depths: [Int], above: Int, row: Int) -> Bool {
  0 <= above < row < depths.size and every k in above + 1..row + 1 { depths[k] > depths[above] }
}

// Whether `path` has a row for each depth from 0, and each is an ancestor of the last or is the
// last.
pub spec fn is_path(depths: [Int], path: [Int]) -> Bool {
  every depth, row in path {
    0 <= row < depths.size
      and depths[row] == depth
      and (depth == path.size - 1 or is_ancestor(depths, row, path[path.size - 1]))
  }
}

// Whether these are the indexes of rows before `end`, from top to bottom, with none repeated.
pub spec fn are_rows_in_order(indexes: [Int], end: Int) -> Bool {
  every i, index in indexes {
    0 <= index < end and every j in 0..i { indexes[j] < index }
  }
}

// The first row at or after `from` that's no deeper than `depth`, or else the end of the tree.
pub spec fn next_no_deeper(depths: [Int], from: Int, depth: Int) -> Int {
  require 0 <= from <= depths.size
  claim from <= result <= depths.size
  claim every k in from..result { depths[k] > depth }
  claim result == depths.size or depths[result] <= depth
  decreases depths.size - from

  if from == depths.size or depths[from] <= depth { return from }
  next_no_deeper(depths, from + 1, depth)
}

// Returns the first row whose depth leaves it with no place in the tree.
pub fn first_misplaced(depths: [Int]) -> Int? {
  claim (result is none) == is_tree(depths)
  claim if result is some(row) { 0 <= row < depths.size and not has_place(depths, row) }

  var deepest_allowed = 0
  for row, depth in depths {
    if not 0 <= depth <= deepest_allowed { return row }
    deepest_allowed = depth + 1
  }

  none
}

// Returns the position just past the row's last descendant.
pub fn subtree_end(depths: [Int], row: Int) -> Int {
  require 0 <= row < depths.size
  claim result == next_no_deeper(depths, row + 1, depths[row])
  claim row < result <= depths.size
  claim every k in row + 1..result { depths[k] > depths[row] }
  claim result == depths.size or depths[result] <= depths[row]

  var end = row + 1
  while end < depths.size and depths[end] > depths[row] { end += 1 }
  end
}

// Returns the row's ancestors, starting with its root, and then the row itself.
pub fn path_to(depths: [Int], row: Int) -> List<Int> {
  require 0 <= row < depths.size
  proved require is_tree(depths)
  claim result.size == depths[row] + 1 and result.last() == row
  claim is_path(depths, result)

  var path = List.filled(depths[row] + 1, row), depth = depths[row]
  for above in reverse 0..row {
    invariant every k in above..row + 1 { depths[k] >= depth }
    invariant every d in depth..path.size {
      0 <= path[d] <= row
        and depths[path[d]] == d
        and (d == path.size - 1 or is_ancestor(depths, path[d], row))
    }

    if depths[above] < depth {
      depth = depths[above]
      path[depth] = above
    }
  }

  path
}
