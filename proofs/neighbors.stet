// Why a neighbor is kept just if some choice has room for it. The focus and its neighbors are a
// span of rows, and no choice that has them takes fewer lines than they do with their ancestors.

part of selection

// Whether these are just the rows from `first` to `last` and their ancestors, in order.
spec fn is_span(depths: [Int], shown: [Int], first: Int, last: Int) -> Bool {
  0 <= first <= last < depths.size
    and tree.are_rows_in_order(shown, depths.size)
    and every row in 0..depths.size {
      shown.has(row) == tree.leads_to_span(depths, row, first, last)
    }
}

// Another row never saves a line.
proof fn compare_with_span(depths: [Int], shown: [Int], first: Int, last: Int) {
  spec size = depths.size

  claim if every row in 0..size {
    if tree.leads_to_span(depths, row, first, last) { shown.has(row) }
  } {
    span_lines(depths, first, last) <= layout.lines_taken(shown, 0, size)
  }

  claim if every row in shown {
    0 <= row < size and tree.leads_to_span(depths, row, first, last)
  } {
    layout.lines_taken(shown, 0, size) <= span_lines(depths, first, last)
  }

  spec span = range_list(0, size).filter(row => tree.leads_to_span(depths, row, first, last))
  prove every row in 0..size {
    range_list(0, size)[row] == row
      and span.has(row) == tree.leads_to_span(depths, row, first, last)
  }

  if every row in span { shown.has(row) } { lone_rows_take_no_line(span, shown, size, size) }
  if every row in shown { span.has(row) } { lone_rows_take_no_line(shown, span, size, size) }
}

proof fn path_is_a_span(depths: [Int], path: [Int]) {
  require tree.is_tree(depths) and tree.is_path(depths, path) and path.size > 0

  spec row = path[path.size - 1]
  claim is_span(depths, path, row, row) and has_ancestors(depths, path)

  // A row has only one ancestor at each depth.
  prove every above in 0..row {
    if tree.is_ancestor(depths, above, row) { path[depths[above]] == above }
  }
}

proof fn span_grows(depths: [Int], shown: [Int], first: Int, last: Int) {
  require is_span(depths, shown, first, last) and last + 1 < depths.size

  spec more = shown + [last + 1]
  claim is_span(depths, more, first, last + 1) and has_ancestors(depths, more)
  claim layout.lines_taken(more, 0, depths.size) == span_lines(depths, first, last + 1)

  prove every row in shown { shown.has(row) and row <= last }
  compare_with_span(depths, more, first, last + 1)
}

proof fn crowded_path_keeps_no_neighbors(
  depths: [Int],
  path: [Int],
  budget: Int,
  focus: Int?,
  show_neighbors: Bool,
) {
  require tree.is_path(depths, path) and (path.is_empty() or path.last() == focus)
  require layout.lines_taken(path, 0, depths.size) > budget
  claim kept_neighbors(depths, budget, focus, show_neighbors).is_empty()

  if focus is some(row) {
    compare_with_span(depths, path, row, row + 1)
    compare_with_span(depths, path, row - 1, row)
  }
}

// A rival that has a line for every summary shows that there's room for the neighbors that it has.
pub proof fn no_rival_has_more_neighbors(depths: [Int], budget: Int, focus: Int, shown: [Int]) {
  require 0 <= focus < depths.size and depths[focus] < budget
  require every row in kept_neighbors(depths, budget, focus, true) { shown.has(row) }
  claim every rival: List<Int> {
    if is_allowed(rival, depths, budget, focus, [], 0) {
      matches_neighbors(shown, rival, focus, depths.size)
    }
  } by {
    compare_with_span(depths, rival, focus, focus + 1)
    compare_with_span(depths, rival, focus - 1, focus)
    compare_with_span(depths, rival, focus - 1, focus + 1)
  }
}
