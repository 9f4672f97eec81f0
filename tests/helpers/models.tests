// Slow models of a fold: one that tries every set of rows, and a quicker one for trees that have
// too many sets. They're written from SPEC.md, README.md and NOTES.md, and share no code with the
// package.

import outline { Line, Row }

pub data Frame { rows: List<Row<Int>>, budget: Int, focus: Int?, show_neighbors: Bool = false }

// What a viewport brings to a frame: its bonus, and the ids of the rows that it showed last.
pub data History { bonus: Int, ids: List<Int> = [] }

// What some rows are worth, and then how many of them were shown last time, which settles a tie.
type Merit = (Int, Int)

fn with_row(merit: Merit, row: Row<Int>, history: History) -> Merit {
  (worth, shown_again) = merit
  was_shown = history.ids.has(row.id)
  bonus = if was_shown and row.score > 0 { history.bonus } else { 0 }
  (worth + row.score + bonus, shown_again + Int(was_shown))
}

fn parent_of(rows: [Row<Int>], index: Int) -> Int? {
  rows[..index].find_last_where(row => row.depth < rows[index].depth)
}

// Marks the focus and its ancestors, if they fit.
pub fn required_rows(frame: Frame) -> List<Bool> {
  var is_required = List.filled(frame.rows.size, false), next = frame.focus
  while next is some(index) {
    is_required[index] = true
    next = parent_of(frame.rows, index)
  }

  fits = is_required.count(it => it) <= frame.budget
  is_required.map(it => it and fits)
}

// The number of rows inside this one if it's closed, and otherwise 0.
fn closed_count(rows: [Row<Int>], index: Int) -> Int {
  if not rows[index].is_closed { return 0 }
  later = rows[index + 1..]
  later.find_where(row => row.depth <= rows[index].depth) else later.size
}

// Opens the rows that the focus is inside, if its path fits, and gives each row that's still closed
// the highest of its own score and those inside it. The models below take a frame in this form.
pub fn settled(frame: Frame) -> Frame {
  var rows = frame.rows
  for index, required in required_rows(frame) {
    if required and frame.focus != index { rows[index].is_closed = false }
    for inside in frame.rows[index + 1..][..closed_count(rows, index)] {
      rows[index].score = max(rows[index].score, inside.score)
    }
  }

  Frame { ..frame, rows }
}

// Marks the rows that aren't inside closed rows.
fn reachable_rows(rows: [Row<Int>]) -> List<Bool> {
  var is_reachable = List<Bool>()
  for index in 0..rows.size {
    is_reachable.push(match parent_of(rows, index) {
      some(parent) => is_reachable[parent] and not rows[parent].is_closed
      none => true
    })
  }

  is_reachable
}

fn row_line(rows: [Row<Int>], index: Int, above: Size, below: Size) -> Line {
  inside = closed_count(rows, index)
  if inside > 0 {
    return :closed(index, rows[index].depth, inside, above, below)
  }

  if above + below > 0 { return :crowded(index, rows[index].depth, above, below) }
  :row(index, rows[index].depth)
}

// The lines for a set of rows, if every hidden run gets one.
pub fn plain_lines(rows: [Row<Int>], is_shown: [Bool]) -> List<Line> {
  var lines = List<Line>(), closed_until = 0
  for index, row in rows {
    if index < closed_until { continue }
    if is_shown[index] {
      lines.push(row_line(rows, index, above: 0, below: 0))
      closed_until = index + 1 + closed_count(rows, index)
    } else if lines.last() is some(:summary(first, count, depth)) {
      lines[lines.size - 1] = :summary(first, count + 1, min(depth, row.depth))
    } else {
      lines.push(:summary(index, 1, row.depth))
    }
  }

  lines
}

// The lines for a set of rows. If its summaries don't all fit, they go from the bottom up, except
// that one for a run that ends the tree is the last to go.
pub fn fitted_lines(rows: [Row<Int>], is_shown: [Bool], budget: Int) -> List<Line> {
  var lines = plain_lines(rows, is_shown)
  while lines.size > budget {
    last = lines.size - 1
    at = lines[..last].find_last_where(line => line.shown_row() is none) else last
    count = lines.remove(at).hidden_count()
    carrier = min(at, last - 1)
    index = lines[carrier].shown_row() else panic("a summary is next to a row")
    lines[carrier] = if at < last {
      row_line(rows, index, above: count, below: 0)
    } else {
      above = lines[carrier].hidden_count() - closed_count(rows, index)
      row_line(rows, index, above, below: count)
    }
  }

  lines
}

pub fn has_open_ancestors(rows: [Row<Int>], is_shown: [Bool]) -> Bool {
  for index, shown in is_shown {
    if shown and parent_of(rows, index) is some(parent) {
      if not is_shown[parent] or rows[parent].is_closed { return false }
    }
  }

  true
}

// The neighbors that the frame asks for, in the order that they get room.
fn wanted_neighbors(frame: Frame) -> List<Int> {
  focus = frame.focus else return []
  if not frame.show_neighbors or not required_rows(frame)[focus] { return [] }

  is_reachable = reachable_rows(frame.rows)
  var neighbors = List<Int>()
  if is_reachable[focus + 1..].find(true) is some(gap) { neighbors.push(focus + 1 + gap) }
  if is_reachable[..focus].find_last_where(it => it) is some(before) { neighbors.push(before) }
  neighbors
}

// Marks the required rows, and each neighbor that there's room for, with its ancestors.
fn required_with_neighbors(frame: Frame) -> List<Bool> {
  var is_required = required_rows(frame)
  for neighbor in wanted_neighbors(frame) {
    var more = is_required, next = some(neighbor)
    while next is some(index) {
      more[index] = true
      next = parent_of(frame.rows, index)
    }

    if plain_lines(frame.rows, more).size <= frame.budget { is_required = more }
  }

  is_required
}

// Of the sets of rows that keep the rules and leave the fewest summaries without a line, the most
// valuable. If every summary has a line, having each neighbor in turn comes before any value.
pub fn best_set(frame: Frame, history: History) -> List<Bool> {
  size = frame.rows.size
  is_reachable = reachable_rows(frame.rows)
  if is_reachable.count(it => it) <= frame.budget { return is_reachable }

  is_required = required_rows(frame)
  neighbors = wanted_neighbors(frame)
  var best = List<Bool>(), best_rank = (Int.min_value(), List<Bool>(), (0, 0))

  // The first row is the top bit, so of equal sets, the one with the earlier rows comes last.
  for bits in 0..1 << size {
    is_shown = List.filled_by(size, index => ((bits >> (size - 1 - index)) & 1) == 1)
    var merit = (0, 0), has_required = true
    for index, shown in is_shown {
      if shown {
        merit = with_row(merit, frame.rows[index], history)
      } else if is_required[index] {
        has_required = false
      }
    }

    if has_required
        and is_shown.count(it => it) <= frame.budget
        and has_open_ancestors(frame.rows, is_shown) {
      spare = frame.budget - plain_lines(frame.rows, is_shown).size
      rank = (min(spare, 0), neighbors.map(index => spare >= 0 and is_shown[index]), merit)
      if rank >= best_rank {
        best = is_shown
        best_rank = rank
      }
    }
  }

  best
}

// The best way to finish a display: what it adds, and the next row that it shows.
data Ending { merit: Merit, next: Int }

// Gives the same answer as `best_set`, or none if no set leaves room for its summaries. The package
// decides on one row at a time, but this jumps from each shown row to every row that could be the
// next one shown.
pub fn best_set_by_jumps(frame: Frame, history: History) -> List<Bool>? {
  size = frame.rows.size
  is_reachable = reachable_rows(frame.rows)
  if is_reachable.count(it => it) <= frame.budget { return is_reachable }

  is_required = required_with_neighbors(frame)
  parents = List.filled_by(size, index => parent_of(frame.rows, index) else -1)
  merits = frame.rows.map(row => with_row((0, 0), row, history))

  insides = List.filled_by(size, index => closed_count(frame.rows, index))

  // These are indexed by the position just past a shown row and any rows closed inside it, and then
  // by the lines that are left.
  var endings = List.filled(size + 1, List.filled<Ending?>(frame.budget + 1, none))
  for from in reverse 0..=size {
    furthest = from + (is_required[from..].find(true) else size - from)

    // Of equal endings, the one with the earliest next row comes last.
    for next in reverse from..=furthest {
      if next < size and parents[next] >= from { continue }
      cost = Int(next > from) + Int(next < size)
      for left in cost..=frame.budget {
        var merit = (0, 0)
        if next < size {
          rest = endings[next + 1 + insides[next]][left - cost] else continue
          merit = (merits[next].0 + rest.merit.0, merits[next].1 + rest.merit.1)
        }

        if endings[from][left] is some(best) and best.merit > merit { continue }
        endings[from][left] = Ending { merit, next }
      }
    }
  }

  var is_shown = List<Bool>(), left = frame.budget
  loop {
    ending = try endings[is_shown.size][left]
    left -= Int(ending.next > is_shown.size) + 1
    is_shown.grow_to(ending.next, false)
    if ending.next == size { return is_shown }
    is_shown.push(true)
    is_shown.grow_by(insides[ending.next], false)
  }
}

// Gives the same answer as `best_set` where the summaries can't all fit. It starts with the focus's
// path, and keeps adding the best row that makes the display no more crowded.
pub fn best_crowded_set(frame: Frame, history: History) -> List<Bool> {
  var is_shown = required_rows(frame)
  height = plain_lines(frame.rows, is_shown).size
  while is_shown.count(it => it) < frame.budget {
    var best: List<Bool>? = none, best_merit = (0, 0)
    for index, row in reverse frame.rows {
      merit = with_row((0, 0), row, history)
      if is_shown[index] or merit < best_merit { continue }
      more = is_shown[..index] + [true] + is_shown[index + 1..]
      if plain_lines(frame.rows, more).size <= height and has_open_ancestors(frame.rows, more) {
        best = more
        best_merit = merit
      }
    }

    is_shown = best else break
  }

  is_shown
}
