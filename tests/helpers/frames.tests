// Makes frames to fold: every small one, and random larger ones.

import outline { Row }
import random
import ./models { Frame, plain_lines, required_rows }

// Every way to arrange this many rows, as their depths.
pub fn all_shapes(size: Int) -> List<List<Int>> {
  if size == 1 { return [[0]] }
  all_shapes(size - 1).flat_map(shape => {
    List.filled_by(shape[shape.size - 1] + 2, depth => shape + [depth])
  })
}

expect all_shapes(6).size == 132

// A frame of this shape for every budget and focus, each with random scores. `closed_bits` has a
// bit for each row that's closed.
pub fn all_frames(edit rng: random.Rng, shape: [Int], closed_bits: Int) -> List<Frame> {
  var frames = List<Frame>()
  for budget in 1..=shape.size {
    for focus in 0..=shape.size {
      rows = List.filled_by(shape.size, id => {
        is_closed = ((closed_bits >> id) & 1) == 1
        Row { id, depth: shape[id], score: rng.between(-2, 6), is_closed }
      })

      frames.push(Frame { rows, budget, focus: if focus < shape.size { focus } else { none } })
    }
  }

  frames
}

// Ids come from a small pool, so that rows move, leave and come back between frames.
pub fn random_frame(edit rng: random.Rng, size: Size, scores_from: Int) -> Frame {
  var rows = List<Row<Int>>(), depth = 0
  for id in rng.sample(List.filled_by(size + 2, id => id), size) {
    rows.push(Row { id, depth, score: rng.between(scores_from, 9) })
    depth = if rng.chance(0.4) { depth + 1 } else { rng.between(max(depth - 3, 0), depth) }
  }

  focus = if rng.chance(0.7) { some(rng.below(size)) } else { none }
  Frame { rows, budget: rng.between(1, min(size, 30)), focus }
}

// The focus is deep, each row of its path has up to two siblings above it, and the budget is too
// small for all of the summaries.
pub fn crowded_frame(edit rng: random.Rng, levels: Int) -> Frame {
  var depths = List<Int>()
  for depth in 0..levels { depths.grow_by(rng.between(1, 3), depth) }
  focus = depths.size - 1
  depths.grow_by(rng.between(0, 2), 0)

  rows = List.filled_by(depths.size, id => Row { id, depth: depths[id], score: rng.between(-2, 3) })
  height = plain_lines(rows, required_rows(Frame { rows, budget: levels, focus })).size
  Frame { rows, budget: rng.between(levels, max(height - 1, levels)), focus }
}

pub fn any_frame(edit rng: random.Rng) -> Frame {
  if rng.chance(0.5) {
    crowded_frame(edit rng, 8)
  } else {
    random_frame(edit rng, 20, scores_from: -3)
  }
}

// Closes some of the rows. A crowded frame has few rows with any inside, so this first adds some.
pub fn with_closed_rows(edit rng: random.Rng, frame: Frame) -> Frame {
  var rows = List<Row<Int>>(), focus: Int? = none
  for index, row in frame.rows {
    if frame.focus == index { focus = rows.size }
    is_closed = rng.chance(0.3)
    rows.push(Row { ..row, is_closed })
    if is_closed and rng.chance(0.5) {
      rows.push(Row { id: -1 - row.id, depth: row.depth + 1, score: rng.between(-3, 9) })
    }
  }

  Frame { rows, budget: frame.budget, focus }
}
