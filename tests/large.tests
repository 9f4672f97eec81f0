// Trees whose size or shape would expose recursion, or work that grows with the square of the rows.

import outline { Line, Row, Viewport }
import random

const size = 100_000

// Every row is worth 1, apart from the last, which is worth 1,000.
fn fold_shape(depth_of: fn(Int) -> Int, budget: Int, focus: Int? = none) -> List<Line> {
  rows = List.filled_by(size, id => {
    Row { id, depth: depth_of(id), score: if id == size - 1 { 1000 } else { 1 } }
  })

  var viewport = Viewport<Int>.new(bonus: 1)
  viewport.fold(rows, budget, focus)
}

test "the best of a long flat list is found" {
  lines = fold_shape(_ => 0, 20)
  expect lines.size == 20
  expect lines[18..] == [:summary(18, size - 19, 0), :row(size - 1, 0)]
}

test "a chain is cut off where the lines run out" {
  lines = fold_shape(row => row, 20, focus: size - 1)
  expect lines[18..] == [:row(18, 18), :summary(19, size - 19, 19)]
}

test "a very deep focus is shown if its path fits" {
  lines = fold_shape(row => row, size - 1, focus: size - 2)
  expect lines.size == size - 1
  expect lines.last() == :crowded(size - 2, size - 2, above: 0, below: 1)
}

test "a very deep focus with a sibling above each ancestor leaves lines for the first of them" {
  lines = fold_shape(row => row / 2, size * 3 / 4, focus: size - 1)
  expect lines.size == size * 3 / 4
  expect lines[size / 2 - 1..][..2]
    == [:row(size / 2 - 1, size / 4 - 1), :crowded(size / 2 + 1, size / 4, above: 1, below: 0)]
}

test "a tree that goes far down and comes back a level at a time is folded" {
  lines = fold_shape(row => min(row, size - row), 20)
  expect lines[17..] == [:row(17, 17), :summary(18, size - 19, 2), :row(size - 1, 1)]
}

test "a budget with no real limit shows everything, without a search" {
  expect fold_shape(row => row % 5, Int.max_value()).size == size
}

test "the only hit of a search is shown in a sidebar that was full of idle rows" {
  set_time_limit(120s)

  // At up to 8 levels deep, any row fits in 20 lines with its ancestors and their summaries.
  var rng = random.new(1), rows = List<Row<Int>>(), depth = 0
  for id in 0..36_418 {
    rows.push(Row { id, depth })
    depth = if rng.chance(0.5) { min(depth + 1, 8) } else { rng.between(max(depth - 2, 0), depth) }
  }

  var viewport = Viewport<Int>.new(bonus: 2)
  _ = viewport.fold(rows, 20)
  for _ in 0..20 {
    hit = rng.below(rows.size)
    rows[hit].score = 10
    expect viewport.fold(rows, 20).any(line => line.shown_row() == hit)
    rows[hit].score = 0
  }
}

test "a million rows inside closed rows add nothing to the search, but are still checked" {
  set_time_limit(120s)

  var rows = List.filled_by(3000 * 334, id => {
    Row { id, depth: min(id % 334, 1), is_closed: id % 334 == 0 }
  })

  var viewport = Viewport<Int>.new(bonus: 5)
  lines = viewport.fold(rows, 2000)
  expect lines[..1999] == List.filled_by(1999, root => Line.closed(root * 334, 0, 333, 0, 0))
  expect lines[1999..] == [:summary(1999 * 334, 334_334, 0)]

  rows[900_000].depth = 3
  expect viewport.fold(rows, 2000) fails :misplaced_row(900_000)
}

test "a chain of closed rows is opened just as far as the focus" {
  rows = List.filled_by(size, id => Row { id, depth: id, is_closed: true })
  var viewport = Viewport<Int>.new(bonus: 1)
  expect viewport.fold(rows, size / 2) == [:closed(0, 0, size - 1, 0, 0)]
  expect viewport.fold(rows, size / 2, focus: size / 2) == [:closed(0, 0, size - 1, 0, 0)]

  lines = viewport.fold(rows, size / 2 + 1, focus: size / 2)
  expect lines[size / 2 - 1..]
    == [:row(size / 2 - 1, size / 2 - 1), :closed(size / 2, size / 2, size / 2 - 1, 0, 0)]
}

test "the focus's neighbors are shown among a million roots" {
  set_time_limit(120s)

  rows = List.filled_by(1_000_000, id => Row { id, depth: 0 })
  var viewport = Viewport<Int>.new(bonus: 5)
  expect viewport.fold(rows, 5, focus: 500_000, show_neighbors: true) == [
    :summary(0, 499_999, 0),
    :row(499_999, 0),
    :row(500_000, 0),
    :row(500_001, 0),
    :summary(500_002, 499_998, 0),
  ]
}

test "a very deep row before the focus is shown just if its path fits too" {
  // A chain is followed by four roots, and the focus is on the first of those.
  rows =
    List.filled_by(size + 4, id => Row { id, depth: if id < size { id } else { 0 }, score: -1 })
  var viewport = Viewport<Int>.new(bonus: 1)
  expect viewport.fold(rows, 20, focus: size, show_neighbors: true)
    == [:summary(0, size, 0), :row(size, 0), :row(size + 1, 0), :summary(size + 2, 2, 0)]

  lines = viewport.fold(rows, size + 3, focus: size, show_neighbors: true)
  expect lines[size - 1..]
    == [:row(size - 1, size - 1), :row(size, 0), :row(size + 1, 0), :summary(size + 2, 2, 0)]
}
