// Times a fold, from a sidebar's size up to far more than a display needs.

import outline { Row, Viewport }
import random

fn random_rows(size: Size) -> List<Row<Int>> {
  var rng = random.new(1), rows = List<Row<Int>>(), depth = 0
  for id in 0..size {
    rows.push(Row { id, depth, score: rng.below(1000) })
    depth = rng.between(max(depth - 2, 1), min(depth + 1, 8))
  }

  rows
}

// Every root is closed, and has this many rows directly under it.
fn closed_roots(roots: Size, inside: Size) -> List<Row<Int>> {
  List.filled_by(roots * (inside + 1), id => {
    is_root = id % (inside + 1) == 0
    Row { id, depth: Int(not is_root), score: id % 1000, is_closed: is_root }
  })
}

// Each row is closed, and is inside the one above it.
fn closed_chain(size: Size) -> List<Row<Int>> {
  List.filled_by(size, id => Row { id, depth: id, is_closed: true })
}

fn time_fold(rows: [Row<Int>], budget: Int, frames: Int) {
  size = rows.size
  for show_neighbors in [false, true] {
    var viewport = Viewport<Int>.new(bonus: 50), line_count = 0
    start = Clock.monotonic()
    for frame in 0..frames {
      line_count = viewport.fold(rows, budget, size / 2 + frame, show_neighbors).size
    }

    each_fold = (Clock.monotonic() - start) / frames
    kind = if show_neighbors { ", with neighbors" } else { "" }
    Console.print("{size.with_commas()} rows into {line_count} lines{kind}: {each_fold}")
  }
}

fn main() {
  time_fold(random_rows(5_000), 20, frames: 1000)
  time_fold(random_rows(100_000), 50, frames: 20)
  time_fold(random_rows(1_000_000), 50, frames: 3)
  time_fold(random_rows(100_000), 2_000, frames: 1)

  Console.print("With closed rows:")
  time_fold(closed_roots(3_000, inside: 333), 2_000, frames: 3)
  time_fold(closed_chain(1_000_000), 2_000, frames: 3)
  time_fold(closed_chain(1_000_000), 600_000, frames: 3)
}
