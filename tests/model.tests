// Compares the package with a model that tries every set of rows, and with a quicker one for trees
// that have too many sets. They're written from SPEC.md and NOTES.md, and share no code with the
// package.

import outline { Line, Row, Viewport, hidden_hits }
import random

data Frame { rows: List<Row<Int>>, budget: Int, focus: Int?, show_neighbors: Bool = false }

// What a viewport brings to a frame: its bonus, and the ids of the rows that it showed last.
data History { bonus: Int, ids: List<Int> = [] }

// What some rows are worth, and then how many of them were shown last time, which settles a tie.
type Merit = (Int, Int)

fn with_row(merit: Merit, row: Row<Int>, history: History) -> Merit {
  (worth, kept) = merit
  was_shown = history.ids.has(row.id)
  bonus = if was_shown and row.score > 0 { history.bonus } else { 0 }
  (worth + row.score + bonus, kept + Int(was_shown))
}

fn parent_of(rows: [Row<Int>], index: Int) -> Int? {
  rows[..index].find_last_where(row => row.depth < rows[index].depth)
}

// Marks the focus and its ancestors, if they fit.
fn required_rows(frame: Frame) -> List<Bool> {
  var is_required = List.filled(frame.rows.size, false), next = frame.focus
  while next is some(index) {
    is_required[index] = true
    next = parent_of(frame.rows, index)
  }

  fits = is_required.count(it => it) <= frame.budget
  is_required.map(it => it and fits)
}

// The number of rows inside this one if it's closed, and otherwise 0.
fn closed_count(rows: [Row<Int>], index: Int) -> Int {
  if not rows[index].is_closed { return 0 }
  later = rows[index + 1..]
  later.find_where(row => row.depth <= rows[index].depth) else later.size
}

// Opens the rows that the focus is inside, if its path fits, and gives each row that's still closed
// the highest of its own score and those inside it. The models below take a frame in this form.
fn settled(frame: Frame) -> Frame {
  var rows = frame.rows
  for index, required in required_rows(frame) {
    if required and frame.focus != index { rows[index].is_closed = false }
    for inside in frame.rows[index + 1..][..closed_count(rows, index)] {
      rows[index].score = max(rows[index].score, inside.score)
    }
  }

  Frame { ..frame, rows }
}

// Marks the rows that aren't inside closed rows.
fn reachable_rows(rows: [Row<Int>]) -> List<Bool> {
  var is_reachable = List<Bool>()
  for index in 0..rows.size {
    is_reachable.push(match parent_of(rows, index) {
      some(parent) => is_reachable[parent] and not rows[parent].is_closed
      none => true
    })
  }

  is_reachable
}

fn row_line(rows: [Row<Int>], index: Int, above: Size, below: Size) -> Line {
  inside = closed_count(rows, index)
  if inside > 0 {
    return :closed(index, rows[index].depth, inside, above, below)
  }

  if above + below > 0 { return :crowded(index, rows[index].depth, above, below) }
  :row(index, rows[index].depth)
}

// The lines for a set of rows, if every hidden run gets one.
fn plain_lines(rows: [Row<Int>], is_shown: [Bool]) -> List<Line> {
  var lines = List<Line>(), closed_until = 0
  for index, row in rows {
    if index < closed_until { continue }
    if is_shown[index] {
      lines.push(row_line(rows, index, above: 0, below: 0))
      closed_until = index + 1 + closed_count(rows, index)
    } else if lines.last() is some(:summary(first, count, depth)) {
      lines[lines.size - 1] = :summary(first, count + 1, min(depth, row.depth))
    } else {
      lines.push(:summary(index, 1, row.depth))
    }
  }

  lines
}

// The lines for a set of rows. If its summaries don't all fit, they go from the bottom up, except
// that one for a run that ends the tree is the last to go.
fn fitted_lines(rows: [Row<Int>], is_shown: [Bool], budget: Int) -> List<Line> {
  var lines = plain_lines(rows, is_shown)
  while lines.size > budget {
    last = lines.size - 1
    at = lines[..last].find_last_where(line => line.shown_row() is none) else last
    count = lines.remove(at).hidden_count()
    carrier = min(at, last - 1)
    index = lines[carrier].shown_row() else panic("a summary is next to a row")
    lines[carrier] = if at < last {
      row_line(rows, index, above: count, below: 0)
    } else {
      above = lines[carrier].hidden_count() - closed_count(rows, index)
      row_line(rows, index, above, below: count)
    }
  }

  lines
}

fn has_open_ancestors(rows: [Row<Int>], is_shown: [Bool]) -> Bool {
  for index, shown in is_shown {
    if shown and parent_of(rows, index) is some(parent) {
      if not is_shown[parent] or rows[parent].is_closed { return false }
    }
  }

  true
}

// The neighbors that the frame asks for, in the order that they get room.
fn wanted_neighbors(frame: Frame) -> List<Int> {
  focus = frame.focus else return []
  if not frame.show_neighbors or not required_rows(frame)[focus] { return [] }

  is_reachable = reachable_rows(frame.rows)
  var neighbors = List<Int>()
  if is_reachable[focus + 1..].find(true) is some(gap) { neighbors.push(focus + 1 + gap) }
  if is_reachable[..focus].find_last_where(it => it) is some(before) { neighbors.push(before) }
  neighbors
}

// Marks the required rows, and each neighbor that there's room for, with its ancestors.
fn required_with_neighbors(frame: Frame) -> List<Bool> {
  var is_required = required_rows(frame)
  for neighbor in wanted_neighbors(frame) {
    var more = is_required, next = some(neighbor)
    while next is some(index) {
      more[index] = true
      next = parent_of(frame.rows, index)
    }

    if plain_lines(frame.rows, more).size <= frame.budget { is_required = more }
  }

  is_required
}

// Of the sets of rows that keep the rules and leave the fewest summaries without a line, the most
// valuable. If every summary has a line, having each neighbor in turn comes before any value.
fn best_set(frame: Frame, history: History) -> List<Bool> {
  size = frame.rows.size
  is_reachable = reachable_rows(frame.rows)
  if is_reachable.count(it => it) <= frame.budget { return is_reachable }

  is_required = required_rows(frame)
  neighbors = wanted_neighbors(frame)
  var best = List<Bool>(), best_rank = (Int.min_value(), List<Bool>(), (0, 0))

  // The first row is the top bit, so of equal sets, the one with the earlier rows comes last.
  for bits in 0..1 << size {
    is_shown = List.filled_by(size, index => ((bits >> (size - 1 - index)) & 1) == 1)
    var merit = (0, 0), has_required = true
    for index, shown in is_shown {
      if shown {
        merit = with_row(merit, frame.rows[index], history)
      } else if is_required[index] {
        has_required = false
      }
    }

    if has_required
        and is_shown.count(it => it) <= frame.budget
        and has_open_ancestors(frame.rows, is_shown) {
      spare = frame.budget - plain_lines(frame.rows, is_shown).size
      rank = (min(spare, 0), neighbors.map(index => spare >= 0 and is_shown[index]), merit)
      if rank >= best_rank {
        best = is_shown
        best_rank = rank
      }
    }
  }

  best
}

// The best way to finish a display: what it adds, and the next row that it shows.
data Ending { merit: Merit, next: Int }

// Gives the same answer as `best_set`, or none if no set leaves room for its summaries. The package
// decides on one row at a time, but this jumps from each shown row to every row that could be the
// next one shown.
fn best_set_by_jumps(frame: Frame, history: History) -> List<Bool>? {
  size = frame.rows.size
  is_reachable = reachable_rows(frame.rows)
  if is_reachable.count(it => it) <= frame.budget { return is_reachable }

  is_required = required_with_neighbors(frame)
  parents = List.filled_by(size, index => parent_of(frame.rows, index) else -1)
  merits = frame.rows.map(row => with_row((0, 0), row, history))

  insides = List.filled_by(size, index => closed_count(frame.rows, index))

  // These are indexed by the position just past a shown row and any rows closed inside it, and then
  // by the lines that are left.
  var endings = List.filled(size + 1, List.filled<Ending?>(frame.budget + 1, none))
  for from in reverse 0..=size {
    furthest = from + (is_required[from..].find(true) else size - from)

    // Of equal endings, the one with the earliest next row comes last.
    for next in reverse from..=furthest {
      if next < size and parents[next] >= from { continue }
      cost = Int(next > from) + Int(next < size)
      for left in cost..=frame.budget {
        var merit = (0, 0)
        if next < size {
          rest = endings[next + 1 + insides[next]][left - cost] else continue
          merit = (merits[next].0 + rest.merit.0, merits[next].1 + rest.merit.1)
        }

        if endings[from][left] is some(best) and best.merit > merit { continue }
        endings[from][left] = Ending { merit, next }
      }
    }
  }

  var is_shown = List<Bool>(), left = frame.budget
  loop {
    ending = try endings[is_shown.size][left]
    left -= Int(ending.next > is_shown.size) + 1
    is_shown.grow_to(ending.next, false)
    if ending.next == size { return is_shown }
    is_shown.push(true)
    is_shown.grow_by(insides[ending.next], false)
  }
}

// Gives the same answer as `best_set` where the summaries can't all fit. It starts with the focus's
// path, and keeps adding the best row that makes the display no more crowded.
fn best_crowded_set(frame: Frame, history: History) -> List<Bool> {
  var is_shown = required_rows(frame)
  height = plain_lines(frame.rows, is_shown).size
  while is_shown.count(it => it) < frame.budget {
    var best: List<Bool>? = none, best_merit = (0, 0)
    for index, row in reverse frame.rows {
      merit = with_row((0, 0), row, history)
      if is_shown[index] or merit < best_merit { continue }
      more = is_shown[..index] + [true] + is_shown[index + 1..]
      if plain_lines(frame.rows, more).size <= height and has_open_ancestors(frame.rows, more) {
        best = more
        best_merit = merit
      }
    }

    is_shown = best else break
  }

  is_shown
}

fn fold(edit viewport: Viewport<Int>, frame: Frame) -> List<Line> {
  viewport.fold(frame.rows, frame.budget, frame.focus, frame.show_neighbors)
}

fn shown_rows(frame: Frame, lines: [Line]) -> List<Row<Int>> {
  lines.filter_map(line => line.shown_row()).map(index => frame.rows[index])
}

// Reads the lines as a user would, and returns which rows they show.
fn expect_rules(frame: Frame, lines: [Line]) -> List<Bool> {
  var is_shown = List<Bool>()
  for line in lines {
    first_row = is_shown.size
    match line {
      :row(_, _) => is_shown.push(true)
      :summary(first, count, _) => {
        expect first == is_shown.size and count > 0
        is_shown.grow_by(count, false)
      }
      :crowded(_, _, above, below) => {
        expect above + below > 0
        is_shown.append(List.filled(above, false) + [true] + List.filled(below, false))
      }
      :closed(_, _, inside, above, below) => {
        expect inside > 0
        is_shown.append(List.filled(above, false) + [true] + List.filled(inside + below, false))
      }
    }

    if line.shown_row() is some(index) {
      expect is_shown.find_last_where(it => it) == index and line.depth() == frame.rows[index].depth
    }

    hits = List
      .filled_by(is_shown.size - first_row, offset => first_row + offset)
      .filter(index => not is_shown[index] and frame.rows[index].score > 0)
      .sorted_by(index => -frame.rows[index].score)
    answer = hidden_hits(line, frame.rows)
    expect answer.count == hits.size and answer.best == hits.first()
  }

  expect lines.size <= frame.budget
  expect is_shown.size == frame.rows.size
  expect has_open_ancestors(settled(frame).rows, is_shown)
  for index, required in required_rows(frame) { expect is_shown[index] or not required }
  is_shown
}

// A viewport, and what the models need to know of it.
data CheckedViewport { viewport: Viewport<Int>, history: History }

fn CheckedViewport.new(bonus: Int) -> CheckedViewport {
  CheckedViewport { viewport: Viewport<Int>.new(bonus), history: History { bonus } }
}

// Folds the frame, expects the lines that the models give, and returns them.
fn CheckedViewport.expect_best(edit self, given: Frame) -> List<Line> {
  lines = fold(edit @viewport, given)
  _ = expect_rules(given, lines)
  frame = settled(given)
  best = best_set_by_jumps(frame, @history) else best_crowded_set(frame, @history)
  if frame.rows.size <= 10 { expect best == best_set(frame, @history) }
  expect lines == fitted_lines(frame.rows, best, frame.budget)

  @history.ids = shown_rows(given, lines).map(row => row.id)
  lines
}

// Every way to arrange this many rows, as their depths.
fn all_shapes(size: Int) -> List<List<Int>> {
  if size == 1 { return [[0]] }
  all_shapes(size - 1).flat_map(shape => {
    List.filled_by(shape[shape.size - 1] + 2, depth => shape + [depth])
  })
}

expect all_shapes(6).size == 132

// A frame of this shape for every budget and focus, each with random scores. `closed_bits` has a
// bit for each row that's closed.
fn all_frames(edit rng: random.Rng, shape: [Int], closed_bits: Int) -> List<Frame> {
  var frames = List<Frame>()
  for budget in 1..=shape.size {
    for focus in 0..=shape.size {
      rows = List.filled_by(shape.size, id => {
        is_closed = ((closed_bits >> id) & 1) == 1
        Row { id, depth: shape[id], score: rng.between(-2, 6), is_closed }
      })

      frames.push(Frame { rows, budget, focus: if focus < shape.size { focus } else { none } })
    }
  }

  frames
}

fn expect_best_for_every_tree(size: Int, closes_rows: Bool, show_neighbors: Bool) {
  var rng = random.new(size)
  ways_to_close = if closes_rows { 1 << size } else { 1 }
  for shape in all_shapes(size) {
    for closed_bits in 0..ways_to_close {
      for frame in all_frames(edit rng, shape, closed_bits) {
        var checked = CheckedViewport(bonus: 3)
        _ = checked.expect_best(Frame { ..frame, show_neighbors })
      }
    }
  }
}

test "every small tree gets the best fold, for every budget and focus" {
  set_time_limit(120s)

  expect_best_for_every_tree(each(1..=7), closes_rows: false, show_neighbors: each(false, true))
}

test "every small tree gets the best fold, whichever rows are closed" {
  set_time_limit(120s)

  expect_best_for_every_tree(each(1..=5), closes_rows: true, show_neighbors: each(false, true))
}

// Ids come from a small pool, so that rows move, leave and come back between frames.
fn random_frame(edit rng: random.Rng, size: Size, scores_from: Int) -> Frame {
  var rows = List<Row<Int>>(), depth = 0
  for id in rng.sample(List.filled_by(size + 2, id => id), size) {
    rows.push(Row { id, depth, score: rng.between(scores_from, 9) })
    depth = if rng.chance(0.4) { depth + 1 } else { rng.between(max(depth - 3, 0), depth) }
  }

  focus = if rng.chance(0.7) { some(rng.below(size)) } else { none }
  Frame { rows, budget: rng.between(1, min(size, 30)), focus }
}

test "each frame gets the best fold, given what the last one showed" (seed: Int, bonus: u8) {
  var rng = random.new(seed), checked = CheckedViewport(bonus)
  for _ in 0..4 {
    size = rng.between(6, 10)
    frame = random_frame(edit rng, size, scores_from: -3)
    _ = checked.expect_best(frame)
  }
}

test "a tall display gets the best fold too" (seed: Int, bonus: u8) {
  set_time_limit(120s)

  // A small bonus is often tied with.
  var rng = random.new(seed), checked = CheckedViewport(bonus % 4)
  for (size, budget) in [(300, 50), (200, 20), (160, rng.between(60, 140))] {
    frame = Frame { ..random_frame(edit rng, size, scores_from: -3), budget }
    _ = checked.expect_best(frame)
  }
}

// The focus is deep, each row of its path has up to two siblings above it, and the budget is too
// small for all of the summaries.
fn crowded_frame(edit rng: random.Rng, levels: Int) -> Frame {
  var depths = List<Int>()
  for depth in 0..levels { depths.grow_by(rng.between(1, 3), depth) }
  focus = depths.size - 1
  depths.grow_by(rng.between(0, 2), 0)

  rows = List.filled_by(depths.size, id => Row { id, depth: depths[id], score: rng.between(-2, 3) })
  height = plain_lines(rows, required_rows(Frame { rows, budget: levels, focus })).size
  Frame { rows, budget: rng.between(levels, max(height - 1, levels)), focus }
}

test "a crowded display gets the best fold too" (seed: Int, bonus: u8) {
  set_time_limit(120s)

  var rng = random.new(seed), checked = CheckedViewport(bonus % 4)
  for levels in [3, 4, 12, rng.between(12, 40)] {
    frame = crowded_frame(edit rng, levels)
    _ = checked.expect_best(frame)
  }
}

fn any_frame(edit rng: random.Rng) -> Frame {
  if rng.chance(0.5) {
    crowded_frame(edit rng, 8)
  } else {
    random_frame(edit rng, 20, scores_from: -3)
  }
}

// Closes some of the rows. A crowded frame has few rows with any inside, so this first adds some.
fn with_closed_rows(edit rng: random.Rng, frame: Frame) -> Frame {
  var rows = List<Row<Int>>(), focus: Int? = none
  for index, row in frame.rows {
    if frame.focus == index { focus = rows.size }
    is_closed = rng.chance(0.3)
    rows.push(Row { ..row, is_closed })
    if is_closed and rng.chance(0.5) {
      rows.push(Row { id: -1 - row.id, depth: row.depth + 1, score: rng.between(-3, 9) })
    }
  }

  Frame { rows, budget: frame.budget, focus }
}

test "each frame gets the best fold as rows close and open, and holds still" (
  seed: Int,
  bonus: u8,
) {
  set_time_limit(120s)

  var rng = random.new(seed), checked = CheckedViewport(bonus % 4)
  for size in [6, 7, 8, 8, 20, 20, 200] {
    open = if rng.chance(0.3) {
      crowded_frame(edit rng, min(size / 2, 30))
    } else {
      random_frame(edit rng, size, scores_from: -3)
    }

    for _ in 0..2 {
      frame = with_closed_rows(edit rng, open)
      lines = checked.expect_best(frame)
      expect fold(edit checked.viewport, frame) == lines
    }
  }
}

test "each frame gets the best fold as the focus walks and asks for neighbors, and holds still" (
  seed: Int,
  bonus: u8,
) {
  set_time_limit(120s)

  var rng = random.new(seed)
  var checked = CheckedViewport(if rng.chance(0.5) { bonus % 4 } else { bonus })
  for size in [7, 8, 20, 20, 100] {
    var frame = if rng.chance(0.4) {
      // These budgets are on both sides of the one that makes room for the neighbors.
      tight = crowded_frame(edit rng, min(size / 2, 30))
      height = plain_lines(tight.rows, required_rows(tight)).size
      Frame { ..tight, budget: height + rng.between(-1, 2) }
    } else {
      random_frame(edit rng, size, scores_from: -3)
    }

    if rng.chance(0.5) { frame = with_closed_rows(edit rng, frame) }
    for _ in 0..3 {
      frame.show_neighbors = rng.chance(0.8)
      lines = checked.expect_best(frame)
      expect fold(edit checked.viewport, frame) == lines
      frame.focus = frame.focus.map(index => (index + 1) % frame.rows.size)
    }
  }
}

fn shown_score(frame: Frame, lines: [Line]) -> Int {
  shown_rows(frame, lines).sum(row => row.score)
}

test "after idle rows, the scores are as high as a new viewport's" (seed: Int, bonus: Size) {
  var rng = random.new(seed), viewport = Viewport<Int>.new(bonus), seen = List<Int>()
  for _ in 0..6 {
    var frame = any_frame(edit rng)
    for edit row in frame.rows {
      if seen.has(row.id) { row.score = rng.between(-1, 0) }
    }

    var fresh = Viewport<Int>.new(bonus)
    lines = fold(edit viewport, frame)
    expect shown_score(frame, lines) == shown_score(frame, fold(edit fresh, frame))
    seen = shown_rows(frame, lines).map(row => row.id)
  }
}

test "a repeated frame holds still, whatever came before it" (seed: Int, bonus: u8) {
  var rng = random.new(seed), viewport = Viewport<Int>.new(bonus % 8)
  for _ in 0..6 {
    frame = any_frame(edit rng)
    lines = fold(edit viewport, frame)
    expect fold(edit viewport, frame) == lines
  }
}

test "a larger tree keeps the rules, fills its lines and holds still" (seed: Int, bonus: u8) {
  var rng = random.new(seed), viewport = Viewport<Int>.new(bonus)
  frame = random_frame(edit rng, 300, scores_from: 0)
  lines = fold(edit viewport, frame)
  _ = expect_rules(frame, lines)
  expect lines.size == frame.budget
  expect fold(edit viewport, frame) == lines
}
