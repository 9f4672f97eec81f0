// Works out which rows are worth their lines, by dynamic programming over the display order.
//
// A reader who goes down the tree either shows a row and moves to the next, or hides it and skips
// its subtree. The best that can be done from there on depends only on the row, the lines that are
// left, and whether a hidden run is open, since adding to an open run costs no line.

part proofs/search

import ./tree

// What showing a row adds to a choice's total.
pub type Value = i128 where -(1 << 121) <= it <= 1 << 121

// How far from 0 a value may be in a tree of this size. It leaves room to multiply a score plus a
// bonus by more than the number of rows.
pub spec fn value_limit(size: Int) -> Int { (size + 1) * (1 << 64) }

pub spec fn are_within(values: [Value], limit: Int) -> Bool {
  every value in values { -limit <= value <= limit }
}

// The total for a position that can't be finished with the lines that are left. It's so low that no
// values that are added to it bring it near a real total.
pub const impossible: i128 = -(1 << 126)

// What a search is given. The required rows are shown whatever they're worth, and their lines are
// already paid for.
pub spec data Problem { depths: List<Int>, values: List<Value>, required: List<Int> }

pub spec fn Problem.is_required(self, row: Int) -> Bool { @required.has(row) }

// The recurrence that a plan solves: the best total from this row on, leaving out the required
// rows.
pub spec fn Problem.best(self, row: Int, left: Int, run_is_open: Bool) -> Int {
  claim result >= impossible
  decreases @depths.size - row

  if not 0 <= row < min(@depths.size, @values.size) { return 0 }
  if @is_required(row) { return @best(row + 1, left, false) }
  if left <= 0 and not run_is_open { return impossible }

  past_subtree = tree.next_no_deeper(@depths, row + 1, @depths[row])
  if_hidden = @best(past_subtree, left - Int(not run_is_open), true)
  if left <= 0 {
    if_hidden
  } else {
    max(@values[row] + @best(row + 1, left - 1, false), if_hidden)
  }
}

// Whether there's a line for this row, and showing it leads to the best total.
pub spec fn Problem.is_worth_showing(self, row: Int, left: Int, run_is_open: Bool) -> Bool {
  0 <= row < @values.size
    and left > 0
    and @values[row] + @best(row + 1, left - 1, false) == @best(row, left, run_is_open)
}

type Choice = show | hide | hide_if_run_is_open

spec fn Choice.shows(self, run_is_open: Bool) -> Bool {
  self is :show or (self is :hide_if_run_is_open and not run_is_open)
}

// The best choice at each row, for each number of lines that may be left there, from 1 to `lines`.
pub type Plan { pub readonly rows: Size, pub readonly lines: Size, choices: List<Choice> }
  where choices.size == rows * lines

// A later row where a hidden run could carry on, and the best totals from there if it does.
type Landing { depth: Int, totals: List<i128> }

// Whether every choice in the plan is the one that the recurrence makes.
pub spec fn Plan.solves(self, problem: Problem) -> Bool {
  @rows == problem.depths.size and solve_from(@choices, @lines, problem, 0)
}

// The required rows are always shown, and `lines` is what's left after them.
// This takes time and bytes in proportion to the number of rows times `lines`.
pub fn Plan.new(depths: [Int], values: [Value], required: [Int], lines: Size) -> Plan {
  require values.size == depths.size
  proved require every depth in depths { depth >= 0 }
  proved require tree.are_rows_in_order(required, depths.size)
  proved require are_within(values, value_limit(depths.size))
  claim result.rows == depths.size and result.lines == lines
  claim depths.size * lines <= 1 << 56
  claim result.solves(Problem { depths, values, required })

  choice_count =
    Size.of(i128(depths.size) * lines) else panic("the plan is too large for any memory")
  var choices = List.filled(choice_count, Choice.hide)
  spec problem = Problem { depths, values, required }
  spec limit = value_limit(depths.size)

  // A plan that fits in memory has too few lines for a total to overflow.
  prove if depths.size > 0 {
    every left in 0..=lines { left * limit <= 1 << 122 }
  }

  // A list of totals is indexed by the lines that are left. This one is for the row below the
  // current one, with no run open.
  var fresh = List.filled(lines + 1, i128(0))

  // Hiding a row leads to the next row that's no deeper, so only one landing for each depth is
  // needed. The end of the tree acts as one more root.
  var landings: List<Landing> = [Landing { depth: 0, totals: fresh }]

  var required_left = required.size
  for row in reverse 0..depths.size {
    invariant 0 <= required_left <= required.size
    invariant every i, each in required { (i < required_left) == (each < row) }
    invariant are_totals(fresh, lines, limit) and are_landings(landings, lines, limit)
    invariant are_best(fresh, problem, row, false) and are_landings_for(landings, problem, row)

    // The rows below already have their choices, and each pass only writes its own row's.
    invariant solve_from(choices, lines, problem, row)

    prepare_landing(edit landings, depths[row])
    edit in_run = landings[landings.size - 1].totals
    spec past_subtree = tree.next_no_deeper(depths, row + 1, depths[row])
    if required.get(required_left - 1) == row {
      // Every choice includes this row, so its value decides nothing. It only ends an open run.
      in_run.copy_from(fresh)
      required_left -= 1
    } else {
      prove every left in 1..=lines { in_run[left - 1] <= in_run[left] } by {
        another_line_never_hurts(problem, past_subtree, left - 1, true)
      }

      weigh_row(values[row], edit fresh, edit in_run, edit choices[row * lines..(row + 1) * lines])
    }

    prove are_best(fresh, problem, row, false) and are_best(in_run, problem, row, true)
    prove are_choices_for(choices[row * lines..(row + 1) * lines], problem, row)
  }

  Plan { rows: depths.size, lines, choices }
}

// Whether showing a row that isn't required leads to the best total.
pub fn Plan.shows(self, row: Int, lines_left: Int, run_is_open: Bool) -> Bool {
  require 0 <= row < @rows, 1 <= lines_left <= @lines
  claim every problem: Problem {
    if @solves(problem) and not problem.is_required(row) {
      result == problem.is_worth_showing(row, lines_left, run_is_open)
    }
  }

  match @choices[row * @lines + lines_left - 1] {
    :show => true
    :hide => false
    :hide_if_run_is_open => not run_is_open
  }
}

// Makes the last landing one at this depth, with the totals that hiding a row there leads to.
fn prepare_landing(edit landings: List<Landing>, depth: Int) {
  require depth >= 0, landings.size > 0 and landings[0].depth == 0
  claim landings.size > 0 and landings[landings.size - 1].depth == depth
  claim landings[landings.size - 1].totals == totals_at(old landings, depth)
  claim every above in 0..depth {
    totals_at(landings[..landings.size - 1], above) == totals_at(old landings, above)
  }

  while landings[landings.size - 1].depth > depth { _ = landings.pop() }

  if landings[landings.size - 1].depth < depth {
    landings.push(Landing { depth, totals: landings[landings.size - 1].totals })
  }
}

// Given the totals for the next row (`fresh`) and for the row past this one's subtree (`in_run`),
// replaces both with this row's, and records the choices that reach them.
fn weigh_row(value: Value, edit fresh: [i128], edit in_run: [i128], edit choices: [Choice]) {
  require fresh.size == choices.size + 1, in_run.size == fresh.size
  proved require every total in fresh { impossible <= total <= 1 << 122 }
  proved require every left in 1..in_run.size { in_run[left - 1] <= in_run[left] }
  claim fresh[0] == impossible and in_run[0] == (old in_run)[0]
  claim every left in 1..fresh.size {
    fresh[left] == max(value + (old fresh)[left - 1], (old in_run)[left - 1])
      and in_run[left] == max(value + (old fresh)[left - 1], (old in_run)[left])
  }

  claim every i, choice in choices {
    choice.shows(false) == (value + (old fresh)[i] == fresh[i + 1])
      and choice.shows(true) == (value + (old fresh)[i] == in_run[i + 1])
  }

  // Going downward means that a total is only overwritten after its last use.
  for left in reverse 1..fresh.size {
    if_shown = value + fresh[left - 1]
    if_run_starts = in_run[left - 1]
    if_run_grows = in_run[left]

    // A tie goes to showing the row, so that rows worth nothing still fill the spare lines.
    choices[left - 1] = if if_shown >= if_run_grows {
      :show
    } else if if_shown >= if_run_starts {
      :hide_if_run_is_open
    } else {
      :hide
    }

    fresh[left] = max(if_shown, if_run_starts)
    in_run[left] = max(if_shown, if_run_grows)
  }

  // With no lines left, a row can only join a run that's already open.
  fresh[0] = impossible
}
