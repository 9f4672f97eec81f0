// Times a fold, from a sidebar's size up to far more than a display needs.

import outline { Row, Viewport }
import random

fn random_rows(size: Size) -> List<Row<Int>> {
  var rng = random.new(1), rows = List<Row<Int>>(), depth = 0
  for id in 0..size {
    rows.push(Row { id, depth, score: rng.below(1000) })
    depth = rng.between(max(depth - 2, 1), min(depth + 1, 8))
  }

  rows
}

fn time_fold(size: Size, budget: Int, frames: Int) {
  rows = random_rows(size)
  var viewport = Viewport<Int>.new(bonus: 50), line_count = 0
  start = Clock.monotonic()
  for frame in 0..frames {
    line_count = viewport.fold(rows, budget, size / 2 + frame).size
  }

  each_fold = (Clock.monotonic() - start) / frames
  Console.print("{size.with_commas()} rows into {line_count} lines: {each_fold}")
}

fn main() {
  time_fold(5_000, 20, frames: 1000)
  time_fold(100_000, 50, frames: 20)
  time_fold(1_000_000, 50, frames: 3)
  time_fold(100_000, 2_000, frames: 1)
}
