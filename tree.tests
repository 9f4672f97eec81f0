const two_trees: List<Int> = [0, 1, 2, 2, 1, 2, 3, 0, 1]

test "a row may be one level deeper than the last, or any number shallower" {
  expect first_misplaced(two_trees) is none
  expect first_misplaced([]) is none
}

test "a row with no place in the tree is found" {
  expect first_misplaced([1]) == 0
  expect first_misplaced([0, 2, 4]) == 1
  expect first_misplaced([0, 1, -1]) == 2
  expect first_misplaced([0, 1, 2, 0, 2]) == 4
  expect first_misplaced([0, Int.max_value()]) == 1
}

test "a subtree ends at the next row that's no deeper than its top" {
  ends = List.filled_by(two_trees.size, row => subtree_end(two_trees, row))
  expect ends == [7, 4, 3, 4, 7, 7, 7, 9, 9]
}

test "a path leads from a root down to the row" {
  expect path_to(two_trees, 0) == [0]
  expect path_to(two_trees, 3) == [0, 1, 3]
  expect path_to(two_trees, 6) == [0, 4, 5, 6]
  expect path_to(two_trees, 8) == [7, 8]
}
