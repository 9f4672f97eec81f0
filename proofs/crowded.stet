// Why the best of the lone rows are the best choice in a crowded display.

part of selection

// Whether the lone rows that are shown are those above the bar, and the earliest of those that
// equal it. The bar is 0, and every row that reaches it is shown, unless the display is full.
spec fn clears_bar(values: [Value], path: [Int], shown: [Int], bar: Int, is_full: Bool) -> Bool {
  bar >= 0 and (bar == 0 or is_full) and every row in 0..values.size {
    if layout.is_lone(path, values.size, row) {
      if shown.has(row) {
        values[row] >= bar
      } else {
        values[row] < bar
          or (values[row] == bar and is_full and every later in row..values.size {
            if shown.has(later) and not path.has(later) { values[later] > bar }
          })
      }
    }
  }
}

// What these rows are worth from `row` on, if each is charged the bar for its line.
spec fn surplus(values: [Value], shown: [Int], bar: Int, row: Int) -> Int {
  require row >= 0

  total(values, shown, row) - bar * layout.count_shown(shown, row, values.size)
}

proof fn no_greater_surplus(
  values: [Value],
  path: [Int],
  shown: [Int],
  rival: [Int],
  bar: Int,
  is_full: Bool,
  row: Int,
) {
  require 0 <= row <= values.size and clears_bar(values, path, shown, bar, is_full)
  require adds_lone_rows(shown, path, values.size) and adds_lone_rows(rival, path, values.size)
  claim surplus(values, rival, bar, row) <= surplus(values, shown, bar, row)
  claim if surplus(values, rival, bar, row) == surplus(values, shown, bar, row) {
    every later in row..values.size { shown.has(later) == rival.has(later) or values[later] == bar }
  }

  decreases values.size - row

  if row < values.size {
    no_greater_surplus(values, path, shown, rival, bar, is_full, row + 1)
    prove surplus(values, rival, bar, row)
      == surplus(values, rival, bar, row + 1) + if rival.has(row) { values[row] - bar } else { 0 }
    prove surplus(values, shown, bar, row)
      == surplus(values, shown, bar, row + 1) + if shown.has(row) { values[row] - bar } else { 0 }
  }
}

proof fn best_lone_rows_win(
  values: [Value],
  path: [Int],
  shown: [Int],
  rival: [Int],
  bar: Int,
  is_full: Bool,
) {
  spec size = values.size

  require clears_bar(values, path, shown, bar, is_full)
  require adds_lone_rows(shown, path, size) and adds_lone_rows(rival, path, size)
  require if is_full {
    layout.count_shown(rival, 0, size) <= layout.count_shown(shown, 0, size)
  }

  claim wins(values, shown, rival)

  no_greater_surplus(values, path, shown, rival, bar, is_full, 0)

  // A rival that ties and has an earlier row would have all of the shown rows too, which is too
  // many.
  if total(values, rival, 0) == total(values, shown, 0) {
    prove every first in 0..size {
      if rival.has(first) and every above in 0..first { shown.has(above) == rival.has(above) } {
        shown.has(first)
      }
    } by {
      if not shown.has(first) { more_rows_count_more(shown, rival, first, size) }
    }
  }
}

spec fn outranks(values: [Value], a: Int, b: Int) -> Bool {
  0 <= a < values.size
    and 0 <= b < values.size
    and (values[a] > values[b] or (values[a] == values[b] and a < b))
}

proof fn picked_rows_are_best(
  depths: [Int],
  values: [Value],
  path: [Int],
  picked: [Int],
  shown: [Int],
  spare: Int,
) {
  spec size = depths.size
  spec is_full = picked.size == spare

  require values.size == size and has_ancestors(depths, path)
  require tree.are_rows_in_order(shown, size) and shown.size == path.size + picked.size
  require every row in path + picked { shown.has(row) }
  require every row in shown { path.has(row) or picked.has(row) }
  require every row in picked { layout.is_lone(path, size, row) and values[row] >= 0 }
  require every left_out in 0..size {
    if layout.is_lone(path, size, left_out) and values[left_out] >= 0 and not picked.has(left_out) {
      is_full and every row in picked { outranks(values, row, left_out) }
    }
  }

  claim extends(shown, depths, path)
  claim layout.lines_taken(shown, 0, size) == layout.lines_taken(path, 0, size)
  claim every rival: List<Int> {
    if extends(rival, depths, path)
        and layout.count_shown(rival, 0, size) <= path.size + spare
        and layout.lines_taken(rival, 0, size) <= layout.lines_taken(path, 0, size) {
      wins(values, shown, rival)
    }
  }

  count_is_size(shown, size)
  only_lone_rows_add_no_line(path, shown, size)
  lone_rows_have_ancestors(depths, path, shown)

  spec bar = best_left_out(values, path, shown, size)

  // If each line is charged the value of the best row that's left out, no picked row makes a loss,
  // and no other row makes a profit.
  prove clears_bar(values, path, shown, bar, is_full)
  prove every rival: List<Int> {
    if extends(rival, depths, path)
        and layout.count_shown(rival, 0, size) <= path.size + spare
        and layout.lines_taken(rival, 0, size) <= layout.lines_taken(path, 0, size) {
      wins(values, shown, rival)
    }
  } by {
    another_row_never_saves_a_line(path, rival, size)

    // So the rival takes just as many lines as the path, and can only add lone rows to it.
    only_lone_rows_add_no_line(path, rival, size)
    best_lone_rows_win(values, path, shown, rival, bar, is_full)
  }
}

// The highest value of a lone row before `end` that isn't shown, or 0 if that's higher.
spec fn best_left_out(values: [Value], path: [Int], shown: [Int], end: Int) -> Int {
  require 0 <= end <= values.size
  claim result >= 0
  claim every row in 0..end {
    if layout.is_lone(path, values.size, row) and not shown.has(row) { values[row] <= result }
  }

  claim result == 0 or any row in 0..end {
    layout.is_lone(path, values.size, row) and not shown.has(row) and values[row] == result
  }

  decreases end

  if end == 0 { return 0 }
  rest = best_left_out(values, path, shown, end - 1)
  if layout.is_lone(path, values.size, end - 1) and not shown.has(end - 1) {
    max(Int(values[end - 1]), rest)
  } else {
    rest
  }
}
