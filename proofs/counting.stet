// How a choice's rows and lines are counted, and what adding rows to it does. These hold for any
// choice, whether or not it's crowded.

part of selection

proof fn count_is_size(shown: [Int], size: Int) {
  require size >= 0 and tree.are_rows_in_order(shown, size)
  claim layout.count_shown(shown, 0, size) == shown.size
  decreases size

  if size > 0 {
    spec rest = if shown.last() == size - 1 { shown[..shown.size - 1] } else { shown }
    count_is_size(rest, size - 1)
    prove every row in 0..size - 1 { rest.has(row) == shown.has(row) }
  }
}

proof fn more_rows_count_more(shown: [Int], rival: [Int], extra: Int, end: Int) {
  require end >= 0 and extra >= 0 and rival.has(extra) and not shown.has(extra)
  require every row in 0..end {
    if shown.has(row) { rival.has(row) }
  }

  claim layout.count_shown(rival, 0, end) >= layout.count_shown(shown, 0, end) + Int(extra < end)
  decreases end

  if end > 0 { more_rows_count_more(shown, rival, extra, end - 1) }
}

// Whether the row takes a line in the larger choice, but not in the smaller one.
spec fn adds_line(fewer: [Int], more: [Int], row: Int) -> Bool {
  (more.has(row) or not layout.follows_hidden(more, row))
    and not fewer.has(row)
    and layout.follows_hidden(fewer, row)
}

proof fn another_row_never_saves_a_line(fewer: [Int], more: [Int], end: Int) {
  require end >= 0, every row in fewer { more.has(row) }
  claim layout.lines_taken(fewer, 0, end) <= layout.lines_taken(more, 0, end)
  claim (layout.lines_taken(fewer, 0, end) == layout.lines_taken(more, 0, end))
    == every row in 0..end { not adds_line(fewer, more, row) }

  decreases end

  if end > 0 { another_row_never_saves_a_line(fewer, more, end - 1) }
}

// Whether the larger choice only adds rows that are hidden runs by themselves in the smaller one.
spec fn adds_lone_rows(more: [Int], fewer: [Int], size: Int) -> Bool {
  every row in 0..size {
    if fewer.has(row) {
      more.has(row)
    } else {
      not more.has(row) or layout.is_lone(fewer, size, row)
    }
  }
}

// A lone row takes its summary's line. Any other row adds a line, either for itself or for the row
// below it.
proof fn only_lone_rows_add_no_line(fewer: [Int], more: [Int], size: Int) {
  require size >= 0, every row in fewer { more.has(row) }
  claim (layout.lines_taken(more, 0, size) == layout.lines_taken(fewer, 0, size))
    == adds_lone_rows(more, fewer, size)

  // The lines are equal just if no row adds one.
  another_row_never_saves_a_line(fewer, more, size)
}

// A lone row's ancestors are among the row above it and that row's ancestors.
proof fn lone_rows_have_ancestors(depths: [Int], fewer: [Int], more: [Int]) {
  require has_ancestors(depths, fewer) and adds_lone_rows(more, fewer, depths.size)
  claim has_ancestors(depths, more)

  prove every row in 1..depths.size {
    every above in 0..row - 1 {
      if tree.is_ancestor(depths, above, row) { tree.is_ancestor(depths, above, row - 1) }
    }
  }
}
