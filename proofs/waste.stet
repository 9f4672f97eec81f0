// Why the best rows waste no line, either by leaving it blank or by summarizing a single row.

part of selection

// If no row is worth less than nothing, a spare line could always show the first hidden row.
pub proof fn best_rows_fill_the_budget(
  depths: [Int],
  values: [Value],
  budget: Int,
  focus: Int?,
  neighbors: [Int],
  shown: [Int],
) {
  spec size = depths.size

  require values.size == size and shown.size <= budget < size <= 1 << 48
  require tree.are_rows_in_order(shown, size)
    and is_allowed(shown, depths, budget, focus, neighbors, 0)
  require every value in values { value >= 0 }
  require every rival: List<Int> {
    if is_allowed(rival, depths, budget, focus, neighbors, 0) { wins(values, shown, rival) }
  }

  claim layout.lines_taken(shown, 0, size) == budget

  if range_list(0, size).find_where(row => not shown.has(row)) is some(first) {
    spec more = shown + [first]
    prove every above in 0..first { shown.has(above) }
    prove has_ancestors(depths, more)
    prove every end in 0..=size {
      layout.lines_taken(more, 0, end) <= layout.lines_taken(shown, 0, end) + Int(end > first + 1)
    }

    prove total(values, more, 0) >= total(values, shown, 0)
    prove not wins(values, shown, more)
    prove not is_allowed(more, depths, budget, focus, neighbors, 0)
  }
}

// A row that has a summary to itself could have taken that line, so it must be worth less than
// nothing.
pub proof fn summarized_row_is_a_loss(
  depths: [Int],
  values: [Value],
  budget: Int,
  focus: Int?,
  neighbors: [Int],
  shown: [Int],
  row: Int,
) {
  spec size = depths.size
  spec crowding = layout.crowding(shown, size, budget)

  // The limit is that of any list in code. It makes `more`, below, one of the rivals.
  require values.size == size <= 1 << 48
  require tree.are_rows_in_order(shown, size) and shown.size < budget
  require layout.is_lone(shown, size, row)
    and is_allowed(shown, depths, budget, focus, neighbors, crowding)
  require every rival: List<Int> {
    if is_allowed(rival, depths, budget, focus, neighbors, crowding) { wins(values, shown, rival) }
  }

  claim values[row] < 0

  spec more = shown + [row]
  count_is_size(shown, size)
  only_lone_rows_add_no_line(shown, more, size)
  lone_rows_have_ancestors(depths, shown, more)
  prove every end in 0..=size {
    layout.count_shown(more, 0, end) == layout.count_shown(shown, 0, end) + Int(end > row)
  }

  proof sum_differs_at(
    range_list(0, size),
    row,
    index => if more.has(index) { values[index] } else { 0 },
    index => if shown.has(index) { values[index] } else { 0 },
  )

  // Showing the row too is allowed, and would win a tie, so it can only lose by a lower total.
  prove wins(values, shown, more)
}
