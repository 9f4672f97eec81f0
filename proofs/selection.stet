// Why the rows that a plan leads to are the best ones. No allowed set of rows gains more than the
// plan's recurrence says, and the rows that it leads to gain exactly that.

part of selection

// The rows that a reader shows from here on, by doing as the recurrence says.
spec fn walk(problem: Problem, row: Int, left: Int, run_is_open: Bool) -> [Int] {
  claim every shown in result { row <= shown }
  decreases problem.depths.size - row

  if not 0 <= row < problem.depths.size { return [] }
  if problem.is_required(row) { return [row] + walk(problem, row + 1, left, false) }
  if problem.is_worth_showing(row, left, run_is_open) {
    return [row] + walk(problem, row + 1, left - 1, false)
  }

  walk(problem, past_subtree(problem, row), left - Int(not run_is_open), true)
}

spec fn past_subtree(problem: Problem, row: Int) -> Int {
  require 0 <= row < problem.depths.size

  tree.next_no_deeper(problem.depths, row + 1, problem.depths[row])
}

// Whether these rows include the required ones, and have their ancestors.
spec fn extends(shown: [Int], depths: [Int], required: [Int]) -> Bool {
  has_ancestors(depths, shown) and every row in required { shown.has(row) }
}

spec fn is_candidate(problem: Problem, shown: [Int]) -> Bool {
  problem.values.size == problem.depths.size and extends(shown, problem.depths, problem.required)
}

// The lines that these rows take from `row` on, leaving out the required rows' own.
spec fn cost(problem: Problem, shown: [Int], row: Int) -> Int {
  claim result >= 0
  decreases problem.depths.size - row

  if row >= problem.depths.size { return 0 }
  takes_line = shown.has(row) or not layout.follows_hidden(shown, row)
  Int(takes_line and not problem.is_required(row)) + cost(problem, shown, row + 1)
}

// What these rows are worth from `row` on, leaving out the required rows.
spec fn gain(problem: Problem, shown: [Int], row: Int) -> Int {
  decreases problem.values.size - row

  if not 0 <= row < problem.values.size { return 0 }
  counts = shown.has(row) and not problem.is_required(row)
  (if counts { problem.values[row] } else { 0 }) + gain(problem, shown, row + 1)
}

// A hidden row's descendants are hidden too, and they cost and gain nothing.
proof fn skip_subtree(problem: Problem, shown: [Int], row: Int) {
  require is_candidate(problem, shown), 0 <= row < problem.depths.size, not shown.has(row)

  spec end = past_subtree(problem, row)
  claim every hidden in row..end { not shown.has(hidden) }
  claim cost(problem, shown, row)
    == Int(not layout.follows_hidden(shown, row)) + cost(problem, shown, end)
  claim gain(problem, shown, row) == gain(problem, shown, end)
}

// Whatever a rival does with a row is one of the options that the recurrence takes the best of.
proof fn none_gains_more(problem: Problem, rival: [Int], row: Int, left: Int) {
  require is_candidate(problem, rival), 0 <= row <= problem.depths.size
  require cost(problem, rival, row) <= left
  claim gain(problem, rival, row) <= problem.best(row, left, layout.follows_hidden(rival, row))
  decreases problem.depths.size - row

  if row < problem.depths.size {
    if rival.has(row) {
      none_gains_more(problem, rival, row + 1, left - Int(not problem.is_required(row)))
    } else {
      skip_subtree(problem, rival, row)
      spec rest = left - Int(not layout.follows_hidden(rival, row))
      none_gains_more(problem, rival, past_subtree(problem, row), rest)
    }
  }
}

// Whether these are the walk's rows from `row` on.
spec fn follows_walk(problem: Problem, shown: [Int], row: Int, left: Int) -> Bool {
  rest = walk(problem, row, left, layout.follows_hidden(shown, row))
  every later in row..problem.depths.size { shown.has(later) == rest.has(later) }
}

// If a total is too high to have come from `impossible`, the walk reaches it, and has enough lines.
proof fn walk_gains_best(problem: Problem, shown: [Int], row: Int, left: Int, limit: Int) {
  require is_candidate(problem, shown), 0 <= row <= problem.depths.size, left >= 0
  require follows_walk(problem, shown, row, left)
  require limit >= 0 and search.are_within(problem.values, limit)

  spec best = problem.best(row, left, layout.follows_hidden(shown, row))

  require best > search.impossible + left * limit

  claim cost(problem, shown, row) <= left and gain(problem, shown, row) == best

  decreases problem.depths.size - row

  if row < problem.depths.size {
    if shown.has(row) {
      walk_gains_best(problem, shown, row + 1, left - Int(not problem.is_required(row)), limit)
    } else {
      skip_subtree(problem, shown, row)
      spec rest = left - Int(not layout.follows_hidden(shown, row))
      walk_gains_best(problem, shown, past_subtree(problem, row), rest, limit)
    }
  }
}

// If a rival that gains as much has matched the walk so far, any row that it shows next is worth
// showing, so the walk shows it too.
proof fn tie_goes_to_walk(
  problem: Problem,
  shown: [Int],
  rival: [Int],
  row: Int,
  left: Int,
  first: Int,
) {
  require is_candidate(problem, shown) and is_candidate(problem, rival)
  require 0 <= row <= first < problem.depths.size and rival.has(first)
  require every above in 0..first { shown.has(above) == rival.has(above) }
  require follows_walk(problem, shown, row, left) and cost(problem, rival, row) <= left
  require gain(problem, rival, row) == problem.best(row, left, layout.follows_hidden(rival, row))
  claim shown.has(first)
  decreases first - row

  if rival.has(row) {
    spec rest = left - Int(not problem.is_required(row))
    none_gains_more(problem, rival, row + 1, rest)
    if row < first {
      tie_goes_to_walk(problem, shown, rival, row + 1, rest, first)
    }
  } else {
    skip_subtree(problem, rival, row)
    spec rest = left - Int(not layout.follows_hidden(rival, row))

    // The rival can't gain more than the best past the subtree, so it gains exactly that.
    none_gains_more(problem, rival, past_subtree(problem, row), rest)
    tie_goes_to_walk(problem, shown, rival, past_subtree(problem, row), rest, first)
  }
}

// Leaving out the required rows takes the same lines and value from every candidate.
proof fn add_required_back(problem: Problem, shown: [Int], row: Int) {
  require is_candidate(problem, shown)
  require tree.are_rows_in_order(problem.required, problem.depths.size)
  require 0 <= row <= problem.depths.size
  claim layout.lines_taken(shown, row, problem.depths.size)
    == cost(problem, shown, row) + problem.required.count(each => each >= row)
  claim total(problem.values, shown, row)
    == gain(problem, shown, row) + total(problem.values, problem.required, row)
  decreases problem.depths.size - row

  if row < problem.depths.size {
    add_required_back(problem, shown, row + 1)
    prove problem.required.count(each => each >= row)
      == problem.required.count(each => each >= row + 1) + Int(problem.is_required(row))
  }
}

proof fn walk_is_best(problem: Problem, shown: [Int], spare: Int) {
  spec size = problem.depths.size
  spec budget = problem.required.size + spare

  require is_candidate(problem, shown) and shown == walk(problem, 0, spare, false)
  require tree.is_tree(problem.depths) and tree.are_rows_in_order(problem.required, size)
  require has_ancestors(problem.depths, problem.required)
  require search.are_within(problem.values, search.value_limit(size))
  require spare >= 0 and size * spare <= 1 << 56
  require layout.lines_taken(problem.required, 0, size) <= budget

  claim layout.lines_taken(shown, 0, size) <= budget
  claim every rival: List<Int> {
    if is_candidate(problem, rival) and layout.lines_taken(rival, 0, size) <= budget {
      wins(problem.values, shown, rival)
    }
  }

  // The required rows fit by themselves and gain nothing, so the best total is a real one.
  prove is_candidate(problem, problem.required)
  add_required_back(problem, problem.required, 0)
  none_gains_more(problem, problem.required, 0, spare)
  if size > 0 {
    walk_gains_best(problem, shown, 0, spare, search.value_limit(size))
  }

  add_required_back(problem, shown, 0)

  prove every rival: List<Int> {
    if is_candidate(problem, rival) and layout.lines_taken(rival, 0, size) <= budget {
      wins(problem.values, shown, rival)
    }
  } by {
    add_required_back(problem, rival, 0)
    none_gains_more(problem, rival, 0, spare)
    if gain(problem, rival, 0) == gain(problem, shown, 0) {
      prove every first in 0..size {
        if rival.has(first) and every above in 0..first { shown.has(above) == rival.has(above) } {
          shown.has(first)
        }
      } by {
        tie_goes_to_walk(problem, shown, rival, 0, spare, first)
      }
    }
  }
}
