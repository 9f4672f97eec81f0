// Compares the package with a model that tries every set of rows. The model is written from SPEC.md
// and NOTES.md, and shares no code with the package.

import outline { Line, Row, Viewport }
import random

data Frame { rows: List<Row<Int>>, budget: Int, focus: Int? }

// What a viewport brings to a frame: its bonus, and the ids of the rows that it showed last.
data History { bonus: Int, ids: List<Int> = [] }

// What some rows are worth, and then how many of them were shown last time, which settles a tie.
type Merit = (Int, Int)

fn with_row(merit: Merit, row: Row<Int>, history: History) -> Merit {
  (worth, kept) = merit
  if history.ids.has(row.id) {
    (worth + row.score + history.bonus, kept + 1)
  } else {
    (worth + row.score, kept)
  }
}

fn parent_of(rows: [Row<Int>], index: Int) -> Int? {
  rows[..index].find_last_where(row => row.depth < rows[index].depth)
}

// Marks the focus and its ancestors, if they fit.
fn required_rows(frame: Frame) -> List<Bool> {
  var is_required = List.filled(frame.rows.size, false), next = frame.focus
  while next is some(index) {
    is_required[index] = true
    next = parent_of(frame.rows, index)
  }

  fits = is_required.count(it => it) <= frame.budget
  is_required.map(it => it and fits)
}

// The lines for a set of rows, if every hidden run gets one.
fn plain_lines(rows: [Row<Int>], is_shown: [Bool]) -> List<Line> {
  var lines = List<Line>()
  for index, row in rows {
    if is_shown[index] {
      lines.push(:row(index, row.depth))
    } else if lines.last() is some(:summary(first, count, depth)) {
      lines[lines.size - 1] = :summary(first, count + 1, min(depth, row.depth))
    } else {
      lines.push(:summary(index, 1, row.depth))
    }
  }

  lines
}

fn has_ancestors(rows: [Row<Int>], is_shown: [Bool]) -> Bool {
  for index, shown in is_shown {
    if shown and parent_of(rows, index) is some(parent) and not is_shown[parent] { return false }
  }

  true
}

// The most valuable set of rows that keeps the rules, or none if no set leaves room for its
// summaries.
fn best_set(frame: Frame, history: History) -> List<Bool>? {
  size = frame.rows.size
  if size <= frame.budget { return List.filled(size, true) }

  is_required = required_rows(frame)
  var best: List<Bool>? = none, best_merit = (Int.min_value(), 0)

  // The first row is the top bit, so of equal sets, the one with the earlier rows comes last.
  for bits in 0..1 << size {
    is_shown = List.filled_by(size, index => ((bits >> (size - 1 - index)) & 1) == 1)
    var merit = (0, 0), has_required = true
    for index, shown in is_shown {
      if shown {
        merit = with_row(merit, frame.rows[index], history)
      } else if is_required[index] {
        has_required = false
      }
    }

    if merit >= best_merit
        and has_required
        and has_ancestors(frame.rows, is_shown)
        and plain_lines(frame.rows, is_shown).size <= frame.budget {
      best = is_shown
      best_merit = merit
    }
  }

  best
}

// Reads the lines as a user would, and returns which rows they show.
fn expect_rules(frame: Frame, lines: [Line]) -> List<Bool> {
  var is_shown = List<Bool>()
  for line in lines {
    match line {
      :row(_, _) => is_shown.push(true)
      :summary(first, count, _) => {
        expect first == is_shown.size and count > 0
        is_shown.grow_by(count, false)
      }
      :crowded(_, _, above, below) => {
        expect above + below > 0
        is_shown.append(List.filled(above, false) + [true] + List.filled(below, false))
      }
    }

    if line.shown_row() is some(index) {
      expect is_shown.find_last_where(it => it) == index and line.depth() == frame.rows[index].depth
    }
  }

  expect lines.size <= frame.budget
  expect is_shown.size == frame.rows.size
  expect has_ancestors(frame.rows, is_shown)
  for index, required in required_rows(frame) { expect is_shown[index] or not required }
  is_shown
}

fn expect_best(frame: Frame, history: History, lines: [Line]) {
  is_shown = expect_rules(frame, lines)
  if best_set(frame, history) is some(best) {
    expect lines == plain_lines(frame.rows, best)
  } else {
    expect is_shown == required_rows(frame) and lines.size == frame.budget
  }
}

// Every way to arrange this many rows, as their depths.
fn all_shapes(size: Int) -> List<List<Int>> {
  if size == 1 { return [[0]] }
  all_shapes(size - 1).flat_map(shape => {
    List.filled_by(shape[shape.size - 1] + 2, depth => shape + [depth])
  })
}

expect all_shapes(6).size == 132

test "every small tree gets the best fold, for every budget and focus" {
  set_time_limit(120s)

  size = each(1..=7)
  var rng = random.new(size)
  for shape in all_shapes(size) {
    for budget in 1..=size {
      for focus in 0..=size {
        scores = List.filled_by(size, _ => rng.between(-2, 6))
        rows = List.filled_by(size, id => Row { id, depth: shape[id], score: scores[id] })
        frame = Frame { rows, budget, focus: if focus < size { focus } else { none } }
        var viewport = Viewport<Int>.new(bonus: 3)
        expect_best(frame, History { bonus: 3 }, viewport.fold(rows, budget, frame.focus))
      }
    }
  }
}

// Ids come from a small pool, so that rows move, leave and come back between frames.
fn random_frame(edit rng: random.Rng, size: Size, scores_from: Int) -> Frame {
  var rows = List<Row<Int>>(), depth = 0
  for id in rng.sample(List.filled_by(size + 2, id => id), size) {
    rows.push(Row { id, depth, score: rng.between(scores_from, 9) })
    depth = if rng.chance(0.4) { depth + 1 } else { rng.between(max(depth - 3, 0), depth) }
  }

  focus = if rng.chance(0.7) { some(rng.below(size)) } else { none }
  Frame { rows, budget: rng.between(1, min(size, 30)), focus }
}

test "each frame gets the best fold, given what the last one showed" (seed: Int, bonus: i8) {
  var rng = random.new(seed), viewport = Viewport<Int>.new(bonus), history = History { bonus }
  for _ in 0..4 {
    size = rng.between(6, 10)
    frame = random_frame(edit rng, size, scores_from: -3)
    lines = viewport.fold(frame.rows, frame.budget, frame.focus)
    expect_best(frame, history, lines)
    history.ids = lines.filter_map(line => line.shown_row()).map(index => frame.rows[index].id)
  }
}

test "a larger tree keeps the rules, fills its lines and holds still" (seed: Int, bonus: u8) {
  var rng = random.new(seed), viewport = Viewport<Int>.new(bonus)
  frame = random_frame(edit rng, 300, scores_from: 0)
  lines = viewport.fold(frame.rows, frame.budget, frame.focus)
  _ = expect_rules(frame, lines)
  expect lines.size == frame.budget
  expect viewport.fold(frame.rows, frame.budget, frame.focus) == lines
}
