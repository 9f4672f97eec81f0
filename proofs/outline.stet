// Why comparing totals of values compares worths first, and then the numbers of rows that are kept.

part of outline

spec fn Viewport.scaled_value(self, row: Row<Id>, point: Int) -> Int {
  if @shown.has(row.id) { (row.score + @bonus) * point + 1 } else { row.score * point }
}

spec fn Viewport.has_values(self, rows: [Row<Id>], values: [Value]) -> Bool {
  values.size == rows.size
    and every index, row in rows { values[index] == @scaled_value(row, rows.size + 1) }
}

proof fn total_is_scaled<Id: Key + Copy + Owned>(
  viewport: Viewport<Id>,
  rows: [Row<Id>],
  values: [Value],
  chosen: [Int],
) {
  require viewport.has_values(rows, values)
  claim selection.total(values, chosen, 0)
    == viewport.worth(rows, chosen) * (rows.size + 1) + viewport.kept(rows, chosen)

  prove every end in 0..=rows.size {
    done = range_list(0, end)
    score = done.sum(index => if chosen.has(index) { rows[index].score } else { 0 })
    kept = done.count(index => chosen.has(index) and viewport.shown.has(rows[index].id))
    done.sum(index => if chosen.has(index) { values[index] } else { 0 })
      == (score + viewport.bonus * kept) * (rows.size + 1) + kept
  }
}

// Whether a total that's no higher means a lower worth, or the same worth with no more rows kept.
spec fn ranks_alike<Id: Key + Copy + Owned>(
  viewport: Viewport<Id>,
  rows: [Row<Id>],
  values: [Value],
  a: [Int],
  b: [Int],
) -> Bool {
  (selection.total(values, a, 0) < selection.total(values, b, 0))
      == (viewport.worth(rows, a) < viewport.worth(rows, b)
        or (viewport.worth(rows, a) == viewport.worth(rows, b)
          and viewport.kept(rows, a) < viewport.kept(rows, b)))
    and (selection.total(values, a, 0) == selection.total(values, b, 0))
      == (viewport.worth(rows, a) == viewport.worth(rows, b)
        and viewport.kept(rows, a) == viewport.kept(rows, b))
}

proof fn totals_rank_by_worth<Id: Key + Copy + Owned>(
  viewport: Viewport<Id>,
  rows: [Row<Id>],
  values: [Value],
  a: [Int],
  b: [Int],
) {
  require viewport.has_values(rows, values)
  claim ranks_alike(viewport, rows, values, a, b)

  total_is_scaled(viewport, rows, values, a)
  total_is_scaled(viewport, rows, values, b)
}

// A choice that keeps as many rows as were shown last time keeps each of them.
proof fn equal_count_drops_none<Id: Key + Copy + Owned>(
  viewport: Viewport<Id>,
  rows: [Row<Id>],
  same: [Int],
  chosen: [Int],
) {
  require viewport.showed(rows, same) and viewport.kept(rows, same) <= viewport.kept(rows, chosen)
  claim every index in 0..rows.size {
    if same.has(index) { chosen.has(index) }
  }

  spec dropped = range_list(0, rows.size).count(index => same.has(index) and not chosen.has(index))
  prove viewport.kept(rows, same) == viewport.kept(rows, chosen) + dropped
}
