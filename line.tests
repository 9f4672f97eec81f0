test "a line of any kind says what it shows, what it hides and how deep it is" {
  lines: List<Line> = [
    :row(4, 1),
    :summary(5, 9, 2),
    :crowded(20, 3, 6, 7),
    :closed(40, 4, 8, 1, 2),
  ]
  expect lines.map(line => line.shown_row()) == [4, none, 20, 40]
  expect lines.map(line => line.hidden_count()) == [0, 9, 13, 11]
  expect lines.map(line => line.depth()) == [1, 2, 3, 4]
}
