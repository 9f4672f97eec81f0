// Why a neighbor is kept just if some choice has room for it. No choice that has the focus and its
// neighbors takes fewer lines than their neighborhood does.

part of selection

// Whether these are just the rows of the neighborhood, in order.
spec fn is_neighborhood(depths: [Int], shown: [Int], first: Int, last: Int) -> Bool {
  0 <= first <= last < depths.size
    and tree.are_rows_in_order(shown, depths.size)
    and every row in 0..depths.size {
      shown.has(row) == is_in_neighborhood(depths, row, first, last)
    }
}

proof fn compare_with_neighborhood(depths: [Int], shown: [Int], first: Int, last: Int) {
  spec size = depths.size

  claim if every row in 0..size {
    if is_in_neighborhood(depths, row, first, last) { shown.has(row) }
  } {
    neighborhood_lines(depths, first, last) <= layout.lines_taken(shown, 0, size)
  }

  claim if every row in shown {
    0 <= row < size and is_in_neighborhood(depths, row, first, last)
  } {
    layout.lines_taken(shown, 0, size) <= neighborhood_lines(depths, first, last)
  }

  spec neighborhood =
    range_list(0, size).filter(row => is_in_neighborhood(depths, row, first, last))
  prove every row in 0..size {
    range_list(0, size)[row] == row
      and neighborhood.has(row) == is_in_neighborhood(depths, row, first, last)
  }

  // Whichever of the two has all of the other's rows takes at least as many lines.
  if every row in neighborhood { shown.has(row) } {
    another_row_never_saves_a_line(neighborhood, shown, size)
  }

  if every row in shown { neighborhood.has(row) } {
    another_row_never_saves_a_line(shown, neighborhood, size)
  }
}

proof fn neighborhood_has_ancestors(depths: [Int], shown: [Int], first: Int, last: Int) {
  require is_neighborhood(depths, shown, first, last)
  claim has_ancestors(depths, shown)
}

proof fn path_is_a_neighborhood(depths: [Int], path: [Int]) {
  require tree.is_tree(depths) and tree.is_path(depths, path) and path.size > 0

  spec row = path[path.size - 1]
  claim is_neighborhood(depths, path, row, row)

  // A row has only one ancestor at each depth.
  prove every above in 0..row {
    if tree.is_ancestor(depths, above, row) { path[depths[above]] == above }
  }
}

proof fn neighborhood_grows(depths: [Int], shown: [Int], first: Int, last: Int) {
  require is_neighborhood(depths, shown, first, last) and last + 1 < depths.size

  spec more = shown + [last + 1]
  claim is_neighborhood(depths, more, first, last + 1)
  claim layout.lines_taken(more, 0, depths.size) == neighborhood_lines(depths, first, last + 1)

  prove every row in shown { shown.has(row) and row <= last }
  compare_with_neighborhood(depths, more, first, last + 1)
}

// A choice has the path and the neighbors just if it has their neighborhood.
proof fn neighborhood_adds_neighbors(
  depths: [Int],
  path: [Int],
  neighbors: [Int],
  shown: [Int],
  focus: Int,
) {
  spec first = focus - Int(neighbors.has(focus - 1))
  spec last = focus + Int(neighbors.has(focus + 1))

  require is_neighborhood(depths, path, focus, focus)
    and is_neighborhood(depths, shown, first, last)
  require every row in neighbors { row == focus - 1 or row == focus + 1 }

  claim extends(shown, depths, path) and extends(shown, depths, neighbors)
  claim shown.size <= layout.lines_taken(shown, 0, depths.size)
  claim every rival: List<Int> {
    if extends(rival, depths, path) and extends(rival, depths, neighbors) {
      extends(rival, depths, shown)
    }
  } by {
    prove path.has(focus) and rival.has(focus) and rival.has(first) and rival.has(last)
  }

  count_is_size(shown, depths.size)
  neighborhood_has_ancestors(depths, shown, first, last)
  prove every row in path {
    path.has(row) and is_in_neighborhood(depths, row, first, last)
  }
}

proof fn crowded_path_keeps_no_neighbors(
  depths: [Int],
  path: [Int],
  budget: Int,
  focus: Int?,
  show_neighbors: Bool,
) {
  require tree.is_path(depths, path) and (path.is_empty() or path.last() == focus)
  require layout.lines_taken(path, 0, depths.size) > budget
  claim kept_neighbors(depths, budget, focus, show_neighbors).is_empty()

  if focus is some(row) {
    compare_with_neighborhood(depths, path, row, row + 1)
    compare_with_neighborhood(depths, path, row - 1, row)
  }
}

// A rival that has a line for every summary shows that there's room for the neighbors that it has.
pub proof fn neighbors_that_fit_are_kept(
  depths: [Int],
  budget: Int,
  focus: Int?,
  show_neighbors: Bool,
  shown: [Int],
) {
  require every row in kept_neighbors(depths, budget, focus, show_neighbors) { shown.has(row) }
  claim if show_neighbors { has_neighbors_that_fit(shown, depths, budget, focus) }

  if focus is some(row) and 0 <= row < depths.size and depths[row] < budget {
    neighborhood_is_shortest(depths, row, row + 1)
    neighborhood_is_shortest(depths, row - 1, row)
    neighborhood_is_shortest(depths, row - 1, row + 1)
  }
}

proof fn neighborhood_is_shortest(depths: [Int], first: Int, last: Int) {
  require first <= last
  claim every rival: List<Int> {
    if has_ancestors(depths, rival) and every row in first..=last { rival.has(row) } {
      neighborhood_lines(depths, first, last) <= layout.lines_taken(rival, 0, depths.size)
    }
  } by {
    compare_with_neighborhood(depths, rival, first, last)
  }
}
