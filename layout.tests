const depths: List<Int> = [0, 0, 1, 2, 1, 2, 2, 2, 1]

test "each hidden run gets one summary, as deep as its shallowest row" {
  expect lines_needed([1, 4, 6], depths.size) == 7
  expect lay_out(depths, [1, 4, 6], 7) == [
    :summary(first: 0, count: 1, depth: 0),
    :row(index: 1, depth: 0),
    :summary(first: 2, count: 2, depth: 1),
    :row(index: 4, depth: 1),
    :summary(first: 5, count: 1, depth: 2),
    :row(index: 6, depth: 2),
    :summary(first: 7, count: 2, depth: 1),
  ]
}

test "with no rows shown, one summary stands for the whole tree" {
  expect lines_needed([], depths.size) == 1
  expect lay_out(depths, [], 5) == [:summary(first: 0, count: 9, depth: 0)]
}

test "where nothing is hidden there's no summary" {
  expect lines_needed([0, 1], 2) == 2 and lines_needed([], 0) == 0
  expect lay_out([0, 1], [0, 1], 5) == [:row(0, 0), :row(1, 1)]
  expect lay_out([], [], 5) == []
}

test "spare lines go to the last run, and then to the others from the top" {
  expect lay_out(depths, [1, 4, 6], 5) == [
    :summary(first: 0, count: 1, depth: 0),
    :row(index: 1, depth: 0),
    :crowded(index: 4, depth: 1, above: 2, below: 0),
    :crowded(index: 6, depth: 2, above: 1, below: 0),
    :summary(first: 7, count: 2, depth: 1),
  ]
}

test "with no spare lines, the rows carry every count" {
  expect lay_out(depths, [1, 4, 6], 3) == [
    :crowded(index: 1, depth: 0, above: 1, below: 0),
    :crowded(index: 4, depth: 1, above: 2, below: 0),
    :crowded(index: 6, depth: 2, above: 1, below: 2),
  ]
}

test "a line of any kind says what it shows, what it hides and how deep it is" {
  lines: List<Line> = [:row(4, 1), :summary(5, 9, 2), :crowded(20, 3, 6, 7)]
  expect lines.map(line => line.shown_row()) == [4, none, 20]
  expect lines.map(line => line.hidden_count()) == [0, 9, 13]
  expect lines.map(line => line.depth()) == [1, 2, 3]
}
