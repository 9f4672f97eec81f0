// Turns a choice of rows into lines, with a summary for each run of hidden rows.

// One line of the display. An index is a position in the tree's rows, and a depth is the number of
// levels to indent by.
pub type Line =
  | row(index: Int, depth: Int)
  // Stands for `count` hidden rows, starting at `first`. It's as deep as the shallowest of them.
  | summary(first: Int, count: Int, depth: Int)
  // A row that also reports how many rows are hidden directly above and below it, because there was
  // no room for their summaries.
  | crowded(index: Int, depth: Int, above: Int, below: Int)

// The index of the row that this line shows, or none for a summary.
pub fn Line.shown_row(self) -> Int? {
  match self {
    :row(index, _) | :crowded(index, _, _, _) => index
    :summary(_, _, _) => none
  }
}

// The number of hidden rows that this line accounts for.
pub fn Line.hidden_count(self) -> Int {
  match self {
    :row(_, _) => 0
    :summary(_, count, _) => count
    :crowded(_, _, above, below) => above + below
  }
}

pub fn Line.depth(self) -> Int {
  match self {
    :row(_, depth) | :summary(_, _, depth) | :crowded(_, depth, _, _) => depth
  }
}

// The number of lines that these rows take if every hidden run has a line of its own.
pub fn lines_needed(shown: [Int], tree_size: Int) -> Int {
  var lines = shown.size, next = 0
  for row in shown {
    if row > next { lines += 1 }
    next = row + 1
  }

  if next < tree_size { lines + 1 } else { lines }
}

// Gives a line to each row in `shown`, which is in ascending order, and what's left of the budget
// to summaries.
pub fn lay_out(depths: [Int], shown: [Int], budget: Int) -> List<Line> {
  tail_start = if shown.last() is some(last) { last + 1 } else { 0 }
  tail_count = depths.size - tail_start

  // The last run is the first to get a line, since it's the only one that would otherwise be
  // counted below a row and not above one.
  tail_has_line = tail_count > 0 and shown.size < budget
  var spare = budget - shown.size - Int(tail_has_line)

  var lines = List<Line>(), next = 0
  for row in shown {
    if row > next and spare > 0 {
      lines.push(summarize(depths, next, row))
      spare -= 1
      next = row
    }

    below = if row + 1 == tail_start and not tail_has_line { tail_count } else { 0 }
    lines.push(row_line(row, depths[row], row - next, below))
    next = row + 1
  }

  if tail_has_line { lines.push(summarize(depths, tail_start, depths.size)) }
  lines
}

fn row_line(index: Int, depth: Int, above: Int, below: Int) -> Line {
  if above == 0 and below == 0 { :row(index, depth) } else { :crowded(index, depth, above, below) }
}

fn summarize(depths: [Int], first: Int, end: Int) -> Line {
  depth = depths[first..end].min() else panic("a hidden run has at least one row")
  :summary(first, end - first, depth)
}
