// The terms that a fold's claims are written in. Some look like the code that they check, as
// `fitting_focus` and `top_score` do. They're separate so that one slip can't change both.

part of outline

// The focus, if there's a line for it and for each of its ancestors.
internal spec fn fitting_focus<Id: Key + Copy + Owned>(
  rows: [Row<Id>],
  budget: Int,
  focus: Int?,
) -> Int? {
  if focus is some(index) and 0 <= index < rows.size and rows[index].depth < budget {
    focus
  } else {
    none
  }
}

// Which rows are closed in a fold.
internal spec fn closing_for<Id: Key + Copy + Owned>(
  rows: [Row<Id>],
  budget: Int,
  focus: Int?,
) -> Closing {
  closing_of(
    rows.map(row => row.depth),
    rows.map(row => row.is_closed),
    fitting_focus(rows, budget, focus),
  )
}

// The highest score of the rows from `first` to `last`.
spec fn top_score<Id: Key + Copy + Owned>(rows: [Row<Id>], first: Int, last: Int) -> Int {
  require 0 <= first <= last < rows.size
  claim every index in first..=last { rows[index].score <= result }
  claim any index in first..=last { rows[index].score == result }
  decreases last

  if first == last {
    rows[last].score
  } else {
    max(top_score(rows, first, last - 1), rows[last].score)
  }
}

// The row as it counts in a fold. If it's closed, it has the highest of its own score and all of
// the scores inside it.
spec fn scored_row<Id: Key + Copy + Owned>(
  rows: [Row<Id>],
  closing: Closing,
  index: Int,
) -> Row<Id> {
  require 0 <= index < rows.size and closing.depths.size == rows.size

  Row { ..rows[index], score: top_score(rows, index, index + closing.inside(index)) }
}

// The rows that aren't inside closed rows, as they count in a fold.
internal spec fn listed_rows<Id: Key + Copy + Owned>(
  rows: [Row<Id>],
  closing: Closing,
) -> [Row<Id>] {
  opaque

  require closing.depths.size == rows.size

  range_list(0, rows.size)
    .filter(index => closing.is_listed(index))
    .map(index => scored_row(rows, closing, index))
}

// The positions among the listed rows of those that the lines show.
internal spec fn chosen_in(lines: [Line], closing: Closing) -> [Int] {
  opaque

  layout.shown_rows(lines).map(index => closing.position(index))
}

// The total score of the rows at these indexes.
spec fn total_score<Id: Key + Copy + Owned>(rows: [Row<Id>], chosen: [Int]) -> Int {
  range_list(0, rows.size).sum(index => if chosen.has(index) { rows[index].score } else { 0 })
}

// How many of the rows at these indexes were shown last time.
spec fn Viewport.shown_again(self, rows: [Row<Id>], chosen: [Int]) -> Int {
  range_list(0, rows.size).count(index => chosen.has(index) and @remembers(rows, index))
}

// How many of the rows at these indexes were shown last time, and score above 0 now.
spec fn Viewport.bonuses(self, rows: [Row<Id>], chosen: [Int]) -> Int {
  range_list(0, rows.size).count(index => {
    chosen.has(index) and @remembers(rows, index) and rows[index].score > 0
  })
}

// Whether these are the indexes of just the rows that were shown last time.
spec fn Viewport.showed(self, rows: [Row<Id>], indexes: [Int]) -> Bool {
  every index in 0..rows.size { indexes.has(index) == @remembers(rows, index) }
}

// Whether none of the rows that were shown last time scores above 0 now.
spec fn Viewport.is_idle(self, rows: [Row<Id>]) -> Bool {
  every index, row in rows { row.score <= 0 or not @remembers(rows, index) }
}

// The scores and bonuses of the rows at these indexes, added up.
spec fn Viewport.worth(self, rows: [Row<Id>], chosen: [Int]) -> Int {
  total_score(rows, chosen) + @bonus * @bonuses(rows, chosen)
}
