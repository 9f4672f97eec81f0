// Compares the package with the slow models, and checks its rules, on many frames.

import outline { Line, Row, Viewport, hidden_hits }
import random
import ./helpers/frames {
  all_frames, all_shapes, any_frame, crowded_frame, random_frame, with_closed_rows,
}
import ./helpers/models { Frame, History }

fn fold(edit viewport: Viewport<Int>, frame: Frame) -> List<Line> {
  viewport.fold(frame.rows, frame.budget, frame.focus, frame.show_neighbors)
}

fn shown_rows(frame: Frame, lines: [Line]) -> List<Row<Int>> {
  lines.filter_map(line => line.shown_row()).map(index => frame.rows[index])
}

// Reads the lines as a user would, and returns which rows they show.
fn expect_rules(frame: Frame, lines: [Line]) -> List<Bool> {
  var is_shown = List<Bool>()
  for line in lines {
    first_row = is_shown.size
    match line {
      :row(_, _) => is_shown.push(true)
      :summary(first, count, _) => {
        expect first == is_shown.size and count > 0
        is_shown.grow_by(count, false)
      }
      :crowded(_, _, above, below) => {
        expect above + below > 0
        is_shown.append(List.filled(above, false) + [true] + List.filled(below, false))
      }
      :closed(_, _, inside, above, below) => {
        expect inside > 0
        is_shown.append(List.filled(above, false) + [true] + List.filled(inside + below, false))
      }
    }

    if line.shown_row() is some(index) {
      expect is_shown.find_last_where(it => it) == index and line.depth() == frame.rows[index].depth
    }

    hits = List
      .filled_by(is_shown.size - first_row, offset => first_row + offset)
      .filter(index => not is_shown[index] and frame.rows[index].score > 0)
      .sorted_by(index => -frame.rows[index].score)
    answer = hidden_hits(line, frame.rows)
    expect answer.count == hits.size and answer.best == hits.first()
  }

  expect lines.size <= frame.budget
  expect is_shown.size == frame.rows.size
  expect models.has_open_ancestors(models.settled(frame).rows, is_shown)
  for index, required in models.required_rows(frame) { expect is_shown[index] or not required }
  is_shown
}

// A viewport, and what the models need to know of it.
data CheckedViewport { viewport: Viewport<Int>, history: History }

fn CheckedViewport.new(bonus: Int) -> CheckedViewport {
  CheckedViewport { viewport: Viewport<Int>.new(bonus), history: History { bonus } }
}

// Folds the frame, expects the lines that the models give, and returns them.
fn CheckedViewport.expect_best(edit self, given: Frame) -> List<Line> {
  lines = fold(edit @viewport, given)
  _ = expect_rules(given, lines)
  frame = models.settled(given)
  best = models.best_set_by_jumps(frame, @history) else models.best_crowded_set(frame, @history)
  if frame.rows.size <= 10 { expect best == models.best_set(frame, @history) }
  expect lines == models.fitted_lines(frame.rows, best, frame.budget)

  @history.ids = shown_rows(given, lines).map(row => row.id)
  lines
}

fn expect_best_for_every_tree(size: Int, closes_rows: Bool, show_neighbors: Bool) {
  var rng = random.new(size)
  ways_to_close = if closes_rows { 1 << size } else { 1 }
  for shape in all_shapes(size) {
    for closed_bits in 0..ways_to_close {
      for frame in all_frames(edit rng, shape, closed_bits) {
        var checked = CheckedViewport(bonus: 3)
        _ = checked.expect_best(Frame { ..frame, show_neighbors })
      }
    }
  }
}

test "every small tree gets the best fold, for every budget and focus" {
  set_time_limit(120s)

  expect_best_for_every_tree(each(1..=7), closes_rows: false, show_neighbors: each(false, true))
}

test "every small tree gets the best fold, whichever rows are closed" {
  set_time_limit(120s)

  expect_best_for_every_tree(each(1..=5), closes_rows: true, show_neighbors: each(false, true))
}

test "each frame gets the best fold, given what the last one showed" (seed: Int, bonus: u8) {
  var rng = random.new(seed), checked = CheckedViewport(bonus)
  for _ in 0..4 {
    size = rng.between(6, 10)
    frame = random_frame(edit rng, size, scores_from: -3)
    _ = checked.expect_best(frame)
  }
}

test "a tall display gets the best fold too" (seed: Int, bonus: u8) {
  set_time_limit(120s)

  // A small bonus is often tied with.
  var rng = random.new(seed), checked = CheckedViewport(bonus % 4)
  for (size, budget) in [(300, 50), (200, 20), (160, rng.between(60, 140))] {
    frame = Frame { ..random_frame(edit rng, size, scores_from: -3), budget }
    _ = checked.expect_best(frame)
  }
}

test "a crowded display gets the best fold too" (seed: Int, bonus: u8) {
  set_time_limit(120s)

  var rng = random.new(seed), checked = CheckedViewport(bonus % 4)
  for levels in [3, 4, 12, rng.between(12, 40)] {
    frame = crowded_frame(edit rng, levels)
    _ = checked.expect_best(frame)
  }
}

test "each frame gets the best fold as rows close and open, and holds still" (
  seed: Int,
  bonus: u8,
) {
  set_time_limit(120s)

  var rng = random.new(seed), checked = CheckedViewport(bonus % 4)
  for size in [6, 7, 8, 8, 20, 20, 200] {
    open = if rng.chance(0.3) {
      crowded_frame(edit rng, min(size / 2, 30))
    } else {
      random_frame(edit rng, size, scores_from: -3)
    }

    for _ in 0..2 {
      frame = with_closed_rows(edit rng, open)
      lines = checked.expect_best(frame)
      expect fold(edit checked.viewport, frame) == lines
    }
  }
}

test "each frame gets the best fold as the focus walks and asks for neighbors, and holds still" (
  seed: Int,
  bonus: u8,
) {
  set_time_limit(120s)

  var rng = random.new(seed)
  var checked = CheckedViewport(if rng.chance(0.5) { bonus % 4 } else { bonus })
  for size in [7, 8, 20, 20, 100] {
    var frame = if rng.chance(0.4) {
      // These budgets are on both sides of the one that makes room for the neighbors.
      tight = crowded_frame(edit rng, min(size / 2, 30))
      height = models.plain_lines(tight.rows, models.required_rows(tight)).size
      Frame { ..tight, budget: height + rng.between(-1, 2) }
    } else {
      random_frame(edit rng, size, scores_from: -3)
    }

    if rng.chance(0.5) { frame = with_closed_rows(edit rng, frame) }
    for _ in 0..3 {
      frame.show_neighbors = rng.chance(0.8)
      lines = checked.expect_best(frame)
      expect fold(edit checked.viewport, frame) == lines
      frame.focus = frame.focus.map(index => (index + 1) % frame.rows.size)
    }
  }
}

fn shown_score(frame: Frame, lines: [Line]) -> Int {
  shown_rows(frame, lines).sum(row => row.score)
}

test "after idle rows, the scores are as high as a new viewport's" (seed: Int, bonus: Size) {
  var rng = random.new(seed), viewport = Viewport<Int>.new(bonus), seen = List<Int>()
  for _ in 0..6 {
    var frame = any_frame(edit rng)
    for edit row in frame.rows {
      if seen.has(row.id) { row.score = rng.between(-1, 0) }
    }

    var fresh = Viewport<Int>.new(bonus)
    lines = fold(edit viewport, frame)
    expect shown_score(frame, lines) == shown_score(frame, fold(edit fresh, frame))
    seen = shown_rows(frame, lines).map(row => row.id)
  }
}

test "a repeated frame holds still, whatever came before it" (seed: Int, bonus: u8) {
  var rng = random.new(seed), viewport = Viewport<Int>.new(bonus % 8)
  for _ in 0..6 {
    frame = any_frame(edit rng)
    lines = fold(edit viewport, frame)
    expect fold(edit viewport, frame) == lines
  }
}

test "a larger tree keeps the rules, fills its lines and holds still" (seed: Int, bonus: u8) {
  var rng = random.new(seed), viewport = Viewport<Int>.new(bonus)
  frame = random_frame(edit rng, 300, scores_from: 0)
  lines = fold(edit viewport, frame)
  _ = expect_rules(frame, lines)
  expect lines.size == frame.budget
  expect fold(edit viewport, frame) == lines
}
