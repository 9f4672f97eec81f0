// What's true as a plan is worked out, from the last row up.

part of search

// Whether there's a total for each number of lines from 0, and none is more than its lines can
// hold.
spec fn are_totals(totals: [i128], lines: Int, limit: Int) -> Bool {
  totals.size == lines + 1 and every left, total in totals { impossible <= total <= left * limit }
}

spec fn are_landings(landings: [Landing], lines: Int, limit: Int) -> Bool {
  landings.size > 0
    and landings[0].depth == 0
    and every landing in landings { are_totals(landing.totals, lines, limit) }
}

// Whether these are the totals that the recurrence gives at this row.
spec fn are_best(totals: [i128], problem: Problem, row: Int, run_is_open: Bool) -> Bool {
  every left, total in totals { total == problem.best(row, left, run_is_open) }
}

// The totals of the last landing that's no deeper than this.
spec fn totals_at(landings: [Landing], depth: Int) -> [i128] {
  last = landings.last() else return []
  if last.depth <= depth { last.totals } else { totals_at(landings[..landings.size - 1], depth) }
}

// Whether the landings have the totals for hiding the row above `from`, whatever its depth is.
spec fn are_landings_for(landings: [Landing], problem: Problem, from: Int) -> Bool {
  0 <= from <= problem.depths.size and every depth: Int {
    if depth >= 0 {
      are_best(
        totals_at(landings, depth),
        problem,
        tree.next_no_deeper(problem.depths, from, depth),
        true,
      )
    }
  }
}

// Whether these are the right choices at this row, for each number of lines from 1.
spec fn are_choices_for(choices: [Choice], problem: Problem, row: Int) -> Bool {
  problem.is_required(row) or every i, choice in choices {
    choice.shows(true) == problem.is_worth_showing(row, i + 1, true)
      and choice.shows(false) == problem.is_worth_showing(row, i + 1, false)
  }
}

// Whether the plan has the right choices for each row from this one on.
spec fn solve_from(choices: [Choice], lines: Int, problem: Problem, from: Int) -> Bool {
  every row in from..problem.depths.size {
    0 <= row * lines <= (row + 1) * lines <= choices.size
      and are_choices_for(choices[row * lines..(row + 1) * lines], problem, row)
  }
}

// This is why a row that's worth showing in an open run is always worth showing, and so why three
// kinds of choice are enough.
proof fn another_line_never_hurts(problem: Problem, row: Int, left: Int, run_is_open: Bool) {
  require left >= 0
  claim problem.best(row, left, run_is_open) <= problem.best(row, left + 1, run_is_open)
  decreases problem.depths.size - row

  if 0 <= row < problem.depths.size {
    past_subtree = tree.next_no_deeper(problem.depths, row + 1, problem.depths[row])
    another_line_never_hurts(problem, row + 1, left, false)
    another_line_never_hurts(problem, past_subtree, left, true)
    if left > 0 {
      another_line_never_hurts(problem, row + 1, left - 1, false)
      another_line_never_hurts(problem, past_subtree, left - 1, true)
    }
  }
}
