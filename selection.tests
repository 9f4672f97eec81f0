test "a tree that fits is shown whole, whatever its scores" {
  budget = each(3, 4, Int.max_value())
  expect choose_rows([0, 1, 1], [0, -5, 2], budget, none, show_neighbors: false) == [0, 1, 2]
  expect choose_rows([], [], 0, none, show_neighbors: false) == []
}

test "a row is charged for its ancestors" {
  // Row 3 is the best by itself, but its ancestors would take the lines of rows 4 and 5.
  depths: List<Int> = [0, 1, 2, 3, 0, 0, 0, 0]
  values: List<Value> = [0, 0, 0, 9, 5, 5, 0, 0]
  expect choose_rows(depths, values, 5, none, show_neighbors: false) == [0, 4, 5]
  expect choose_rows(depths, values, 6, none, show_neighbors: false) == [0, 1, 2, 3, 4]
}

test "a row is charged for the summaries that it makes" {
  // Showing row 2 would split the hidden rows in two.
  depths: List<Int> = [0, 0, 0, 0, 0]
  expect choose_rows(depths, [0, 0, 9, 0, 1], 2, none, show_neighbors: false) == [4]
  expect choose_rows(depths, [0, 0, 9, 0, 1], 3, none, show_neighbors: false) == [2]
}

test "one line is spent on a summary of everything" {
  expect choose_rows([0, 0], [9, 9], 1, none, show_neighbors: false) == []
}

test "equal rows fill the budget from the top" {
  expect choose_rows([0, 1, 1, 0, 1, 1], [0, 0, 0, 0, 0, 0], 5, none, show_neighbors: false)
    == [0, 1, 2, 3]
}

test "a row worth less than nothing is shown only on the way to a better one" {
  expect choose_rows([0, 1, 0, 1, 1, 1], [-1, 2, -1, 0, 0, 0], 5, none, show_neighbors: false)
    == [0, 1]
}

// Row 5 is under rows 1 and 3, and there's a hidden run on each side of all three.
const gapped: List<Int> = [0, 0, 1, 1, 2, 2, 2, 0, 0, 0]
const last_is_best: List<Value> = [0, 0, 0, 0, 0, -7, 0, 0, 0, 9]

test "the focus is shown whatever it's worth, and the best rows get the other lines" {
  expect choose_rows(gapped, last_is_best, 8, 5, show_neighbors: false) == [0, 1, 2, 3, 4, 5, 9]
  expect choose_rows(gapped, last_is_best, 7, 5, show_neighbors: false) == [0, 1, 2, 3, 4, 5]
}

test "a path that fits without its summaries only gains rows that replace one" {
  expect choose_rows(gapped, last_is_best, 3, 5, show_neighbors: false) == [1, 3, 5]
  expect choose_rows(gapped, last_is_best, 4, 5, show_neighbors: false) == [0, 1, 3, 5]
  expect choose_rows(gapped, last_is_best, 5, 5, show_neighbors: false) == [0, 1, 2, 3, 5]
  expect choose_rows(gapped, last_is_best, 6, 5, show_neighbors: false) == [0, 1, 2, 3, 4, 5]
}

test "the best of those rows come first, and one worth less than nothing stays hidden" {
  values: List<Value> = [1, 0, -1, 0, 2, 0, 0, 0, 0, 9]
  expect choose_rows(gapped, values, 4, 5, show_neighbors: false) == [1, 3, 4, 5]
  expect choose_rows(gapped, values, each(5, 6), 5, show_neighbors: false) == [0, 1, 3, 4, 5]
}

test "the required rows can be on several branches, and the best rows get the other lines" {
  required: List<Int> = [1, 2, 3, 5, 7]
  expect best_rows(gapped, last_is_best, required, spare: 4) == [0, 1, 2, 3, 4, 5, 6, 7]
  expect best_rows(gapped, last_is_best, [1, 2, 3], spare: 3) == [0, 1, 2, 3, 9]
}
