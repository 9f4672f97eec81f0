// Why comparing totals of values compares worths first, and then the numbers of rows that are kept.

part of outline

spec fn Viewport.scaled_value(self, row: Row<Id>, point: Int) -> Int {
  was_shown = @shown.has(row.id)
  (if was_shown and row.score > 0 { row.score + @bonus } else { row.score }) * point
    + Int(was_shown)
}

spec fn Viewport.has_values(self, rows: [Row<Id>], values: [Value]) -> Bool {
  values.size == rows.size
    and every index, row in rows { values[index] == @scaled_value(row, rows.size + 1) }
}

proof fn total_is_scaled<Id: Key + Copy + Owned>(
  viewport: Viewport<Id>,
  rows: [Row<Id>],
  values: [Value],
  chosen: [Int],
) {
  require viewport.has_values(rows, values)
  claim selection.total(values, chosen, 0)
    == viewport.worth(rows, chosen) * (rows.size + 1) + viewport.kept(rows, chosen)

  prove every end in 0..=rows.size {
    done = range_list(0, end)
    score = done.sum(index => if chosen.has(index) { rows[index].score } else { 0 })
    kept = done.count(index => chosen.has(index) and viewport.shown.has(rows[index].id))
    bonuses = done.count(index => {
      chosen.has(index) and viewport.shown.has(rows[index].id) and rows[index].score > 0
    })

    done.sum(index => if chosen.has(index) { values[index] } else { 0 })
      == (score + viewport.bonus * bonuses) * (rows.size + 1) + kept
  }
}

// Whether a total that's no higher means a lower worth, or the same worth with no more rows kept.
spec fn ranks_alike<Id: Key + Copy + Owned>(
  viewport: Viewport<Id>,
  rows: [Row<Id>],
  values: [Value],
  a: [Int],
  b: [Int],
) -> Bool {
  (selection.total(values, a, 0) < selection.total(values, b, 0))
      == (viewport.worth(rows, a) < viewport.worth(rows, b)
        or (viewport.worth(rows, a) == viewport.worth(rows, b)
          and viewport.kept(rows, a) < viewport.kept(rows, b)))
    and (selection.total(values, a, 0) == selection.total(values, b, 0))
      == (viewport.worth(rows, a) == viewport.worth(rows, b)
        and viewport.kept(rows, a) == viewport.kept(rows, b))
}

proof fn totals_rank_by_worth<Id: Key + Copy + Owned>(
  viewport: Viewport<Id>,
  rows: [Row<Id>],
  values: [Value],
  a: [Int],
  b: [Int],
) {
  require viewport.has_values(rows, values)
  claim ranks_alike(viewport, rows, values, a, b)

  // The number that's kept is less than the scale, so it can't make up for a point of worth.
  total_is_scaled(viewport, rows, values, a)
  total_is_scaled(viewport, rows, values, b)
}
