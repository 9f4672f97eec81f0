// A tree is given as the depths of its rows, in the order that they're displayed. A row's
// descendants are the deeper rows that directly follow it.

// Whether the row is a root, or is directly under a row above it.
pub spec fn has_place(depths: [Int], row: Int) -> Bool {
  0 <= depths[row] <= if row == 0 { 0 } else { depths[row - 1] + 1 }
}

pub spec fn is_tree(depths: [Int]) -> Bool {
  every row in 0..depths.size { has_place(depths, row) }
}

// Returns the first row whose depth leaves it with no place in the tree.
pub fn first_misplaced(depths: [Int]) -> Int? {
  var deepest_allowed = 0
  for row, depth in depths {
    if not 0 <= depth <= deepest_allowed { return row }
    deepest_allowed = depth + 1
  }

  none
}

// Returns the position just past the row's last descendant.
pub fn subtree_end(depths: [Int], row: Int) -> Int {
  require 0 <= row < depths.size

  var end = row + 1
  while end < depths.size and depths[end] > depths[row] { end += 1 }
  end
}

// Returns the row's ancestors, starting with its root, and then the row itself.
pub fn path_to(depths: [Int], row: Int) -> List<Int> {
  require 0 <= row < depths.size

  var path = List.filled(depths[row] + 1, row), depth = depths[row]
  for above in reverse 0..row {
    if depths[above] < depth {
      depth = depths[above]
      path[depth] = above
    }
  }

  path
}
