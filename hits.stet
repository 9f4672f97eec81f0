// What's worth finding among the rows that a line hides.

part of outline

// The rows that a line hides and that score above 0: how many there are, and the index of the one
// that scores highest.
pub data Hits { count: Size, best: Int? }

// Says what's worth finding behind a line, given the rows that it was folded from. It goes by each
// row's own score, with no bonus, and the earliest wins a tie. It panics if the line counts rows
// that aren't there.
pub fn hidden_hits<Id: Key + Copy + Owned>(line: Line, rows: [Row<Id>]) -> Hits {
  claim result.count
    == range_list(line.start(), line.end()).count(index => is_hit(line, rows, index))
  claim (result.best is none) == (result.count == 0)
  claim if result.best is some(best) {
    is_hit(line, rows, best) and every index in 0..rows.size {
      if is_hit(line, rows, index) {
        rows[index].score < rows[best].score
          or (rows[index].score == rows[best].score and best <= index)
      }
    }
  }

  (first, end) = line.bounds(rows.size) else panic("the line wasn't folded from these rows")
  var count = 0, best: Int? = none, best_score = 0
  for index in first..end {
    invariant if best is some(row) {
      is_hit(line, rows, row) and row < index and best_score == rows[row].score
    } else {
      best_score == 0
    }

    invariant every row in first..index {
      if is_hit(line, rows, row) {
        best is some(top)
          and (rows[row].score < best_score or (rows[row].score == best_score and top <= row))
      }
    }

    score = rows[index].score
    if score <= 0 or line.shown_row() == index { continue }
    count += 1
    if score > best_score {
      best = index
      best_score = score
    }
  }

  Hits { count, best }
}

// Whether the line hides this row, and the row scores above 0.
spec fn is_hit<Id: Key + Copy + Owned>(line: Line, rows: [Row<Id>], index: Int) -> Bool {
  max(line.start(), 0) <= index < min(line.end(), rows.size)
    and line.shown_row() != index
    and rows[index].score > 0
}
