// Turns a choice of rows into lines, with a summary for each run of hidden rows.

import ./listing { Closing, Listing, spans_are_as_shallow, starts_are_listed, starts_rise }
import ./outline { Line }
import ./tree

// Whether the lines account for each of the first `size` rows exactly once, in order.
pub spec fn covers(lines: [Line], size: Int) -> Bool {
  size == (if lines.is_empty() { 0 } else { lines[lines.size - 1].end() })
    and every i, line in lines {
      line.start() == (if i == 0 { 0 } else { lines[i - 1].end() }) and line.start() < line.end()
    }
}

// The number of rows that are shown, plus the counts of those that aren't.
pub spec fn total_rows(lines: [Line]) -> Int {
  lines.sum(line => line.hidden_count() + if line.shown_row() is none { 0 } else { 1 })
}

pub spec fn shows(lines: [Line], row: Int) -> Bool {
  any line in lines { line.shown_row() == row }
}

// Whether a row is at its own depth, or a summary at that of the shallowest row that it counts.
pub spec fn is_indented(line: Line, depths: [Int]) -> Bool {
  0 <= line.start() < line.end() <= depths.size
    and if line.shown_row() is some(row) {
      line.depth() == depths[row]
    } else {
      (every row in line.start()..line.end() { depths[row] >= line.depth() })
        and any row in line.start()..line.end() { depths[row] == line.depth() }
    }
}

// Whether the line is indented rightly, and any row that it shows isn't inside a closed row, and is
// said to be closed just if it has rows closed inside it, with their number.
pub spec fn is_true_to(line: Line, closing: Closing) -> Bool {
  is_indented(line, closing.depths)
    and if line.shown_row() is some(row) {
      closing.is_listed(row)
        and line.inside() == closing.inside(row)
        and (line is :closed(_, _, _, _, _)) == (closing.inside(row) > 0)
    }
}

// The indexes of the rows that are shown, from top to bottom.
pub spec fn shown_rows(lines: [Line]) -> [Int] { lines.filter_map(line => line.shown_row()) }

// Whether no hidden run is split between two lines: wherever they meet, one side is a shown row,
// or the rows closed inside one.
pub spec fn keeps_runs_whole(lines: [Line]) -> Bool {
  every i in 1..lines.size {
    lines[i - 1].shown_row() == lines[i - 1].end() - 1 - lines[i - 1].inside()
      or lines[i].shown_row() == lines[i].start()
  }
}

pub spec fn is_crowded(lines: [Line]) -> Bool {
  any line in lines { line.is_crowded() }
}

// Whether the row above this one is hidden, so that hiding this one too would take no line.
pub spec fn follows_hidden(shown: [Int], row: Int) -> Bool { row > 0 and not shown.has(row - 1) }

// Whether the row is a hidden run by itself.
pub spec fn is_lone(shown: [Int], size: Int, row: Int) -> Bool {
  0 <= row < size
    and not shown.has(row)
    and (row == 0 or shown.has(row - 1))
    and (row == size - 1 or shown.has(row + 1))
}

// The lines that the rows in `from..end` take: one for each that's shown or starts a hidden run.
pub spec fn lines_taken(shown: [Int], from: Int, end: Int) -> Int {
  range_list(from, end).count(row => shown.has(row) or not follows_hidden(shown, row))
}

pub spec fn count_shown(shown: [Int], from: Int, end: Int) -> Int {
  range_list(from, end).count(row => shown.has(row))
}

// The number of hidden runs that the budget leaves without a line of their own.
pub spec fn crowding(shown: [Int], size: Int, budget: Int) -> Int {
  max(lines_taken(shown, 0, size) - budget, 0)
}

pub proof fn hidden_run_takes_one_line(shown: [Int], from: Int, end: Int) {
  require 0 <= from <= end, every row in from..end { not shown.has(row) }
  claim lines_taken(shown, from, end) == Int(from < end and not follows_hidden(shown, from))
  decreases end - from

  if from < end { hidden_run_takes_one_line(shown, from, end - 1) }
}

// Going from one shown row to the next takes a line, and another if there are rows between them.
proof fn lines_to_next_row(shown: [Int], size: Int, done: Int, next: Int) {
  require tree.are_rows_in_order(shown, size), 0 <= done <= shown.size, size >= 0
  require next == if done == 0 { 0 } else { shown[done - 1] + 1 }
  claim if done < shown.size {
    lines_taken(shown, 0, shown[done] + 1)
      == lines_taken(shown, 0, next) + Int(shown[done] > next) + 1
  } else {
    lines_taken(shown, 0, size) == lines_taken(shown, 0, next) + Int(size > next)
  }

  hidden_run_takes_one_line(shown, next, shown.get(done) else size)
}

// The number of lines that these rows take if every hidden run has a line of its own.
pub fn lines_needed(shown: [Int], tree_size: Int) -> Int {
  proved require tree.are_rows_in_order(shown, tree_size) and tree_size >= 0
  claim result == lines_taken(shown, 0, tree_size)

  var lines = shown.size, next = 0
  for done, row in shown {
    invariant lines == lines_taken(shown, 0, next) + shown.size - done

    proof lines_to_next_row(shown, tree_size, done, next)

    if row > next { lines += 1 }
    next = row + 1
  }

  proof lines_to_next_row(shown, tree_size, shown.size, next)
  if next < tree_size { lines + 1 } else { lines }
}

// Gives a line to each row in `shown`, and what's left of the budget to summaries. `shown` has
// positions in the listing, in ascending order, and the lines have indexes in the whole tree.
pub fn lay_out(listing: Listing, shown: [Int], budget: Int) -> List<Line> {
  spec closing = listing.closing
  spec size = listing.depths.size

  proved require tree.are_rows_in_order(shown, size)
  proved require shown.size <= budget and (budget > 0 or size == 0)
  claim result.size <= budget
  claim covers(result, closing.depths.size) and total_rows(result) == closing.depths.size
  claim every line in result { is_true_to(line, closing) }
  claim shown_rows(result) == shown.map(row => closing.start(row)) and keeps_runs_whole(result)
  claim every line in result {
    if line is :summary(first, count, _) and count <= 1 + closing.inside(first) {
      closing.is_listed(first)
        and is_lone(shown, size, closing.position(first))
        and shown.size < budget
    }
  }

  claim result.size == min(lines_taken(shown, 0, size), budget)
  claim is_crowded(result) == (lines_taken(shown, 0, size) > budget)

  tail_start = if shown.last() is some(last) { last + 1 } else { 0 }
  tail_count = listing.count(tail_start, listing.depths.size)

  // A run that ends the tree is the first to get a line, since it's the only one that would
  // otherwise be counted below a row and not above one.
  tail_has_line = tail_count > 0 and shown.size < budget
  var spare = budget - shown.size - Int(tail_has_line)

  proof starts_are_listed(closing, size)

  var lines = List<Line>(), next = 0
  lines.reserve(shown.size)
  for done, row in shown {
    spec covered = if done > 0 and done == shown.size and not tail_has_line { size } else { next }

    invariant next == if done == 0 { 0 } else { shown[done - 1] + 1 }
    invariant spare >= 0 and lines.size + spare + Int(tail_has_line) == budget - (shown.size - done)
    invariant covers(lines, closing.start(covered)) and total_rows(lines) == closing.start(covered)
    invariant shown_rows(lines) == shown[..done].map(each => closing.start(each))
    invariant if done == 0 {
      lines.is_empty()
    } else {
      lines[lines.size - 1].shown_row() == closing.start(next) - 1 - lines[lines.size - 1].inside()
    }

    invariant lines.size == lines_taken(shown, 0, next)
      or (lines.size < lines_taken(shown, 0, next) and spare == 0)
    invariant is_crowded(lines) == (lines.size < lines_taken(shown, 0, next) or covered > next)

    proof lines_to_next_row(shown, size, done, next)

    if row > next and spare > 0 {
      lines.push(summarize(listing, next, row))
      spare -= 1
      next = row
    }

    below = if row + 1 == tail_start and not tail_has_line { tail_count } else { 0 }
    lines.push(row_line(listing, row, listing.count(next, row), below))
    next = row + 1
  }

  proof lines_to_next_row(shown, size, shown.size, next)
  if tail_has_line {
    lines.push(summarize(listing, tail_start, listing.depths.size))
  }

  lines
}

fn row_line(listing: Listing, position: Int, above: Size, below: Size) -> Line {
  spec closing = listing.closing

  proved require 0 <= position < listing.depths.size
  proved require above <= closing.start(position)
    and closing.start(position + 1) + below <= closing.depths.size
  claim result.shown_row() == closing.start(position) and is_true_to(result, closing)
  claim result.start() == closing.start(position) - above
    and result.end() == closing.start(position + 1) + below
  claim result.inside() == closing.start(position + 1) - closing.start(position) - 1
  claim result.is_crowded() == (above + below > 0)

  proof starts_are_listed(closing, position)

  index = listing.start(position)
  depth = listing.depths[position]
  inside = listing.count(position, position + 1) - 1
  if inside > 0 { return :closed(index, depth, inside, above, below) }
  if above == 0 and below == 0 { :row(index, depth) } else { :crowded(index, depth, above, below) }
}

fn summarize(listing: Listing, first: Int, end: Int) -> Line {
  spec closing = listing.closing

  require 0 <= first < end <= listing.depths.size
  claim result is :summary(_, _, _) and is_true_to(result, closing)
  claim result.start() == closing.start(first) and result.end() == closing.start(end)
  claim closing.is_listed(result.start()) and closing.position(result.start()) == first
  claim if result.hidden_count() <= 1 + closing.inside(result.start()) { end == first + 1 }

  depth = listing.depths[first..end].min() else panic("a hidden run has at least one row")

  proof starts_are_listed(closing, first)
  proof starts_rise(closing, first + 1, end)
  proof spans_are_as_shallow(closing, listing.depths, first, end, depth)
  :summary(listing.start(first), listing.count(first, end), depth)
}
