test "a tree that fits is shown whole, whatever its scores" {
  expect choose_rows([0, 1, 1], [0, -5, 2], each(3, 4, Int.max_value())) == [0, 1, 2]
  expect choose_rows([], [], 0) == []
}

test "a row is charged for its ancestors" {
  // Row 3 is the best by itself, but its ancestors would take the lines of rows 4 and 5.
  depths: List<Int> = [0, 1, 2, 3, 0, 0, 0, 0]
  values: List<Value> = [0, 0, 0, 9, 5, 5, 0, 0]
  expect choose_rows(depths, values, 5) == [0, 4, 5]
  expect choose_rows(depths, values, 6) == [0, 1, 2, 3, 4]
}

test "a row is charged for the summaries that it makes" {
  // Showing row 2 would split the hidden rows in two.
  depths: List<Int> = [0, 0, 0, 0, 0]
  expect choose_rows(depths, [0, 0, 9, 0, 1], 2) == [4]
  expect choose_rows(depths, [0, 0, 9, 0, 1], 3) == [2]
}

test "one line is spent on a summary of everything" { expect choose_rows([0, 0], [9, 9], 1) == [] }

test "equal rows fill the budget from the top" {
  expect choose_rows([0, 1, 1, 0, 1, 1], [0, 0, 0, 0, 0, 0], 5) == [0, 1, 2, 3]
}

test "a row worth less than nothing is shown only on the way to a better one" {
  expect choose_rows([0, 1, 0, 1, 1, 1], [-1, 2, -1, 0, 0, 0], 5) == [0, 1]
}
