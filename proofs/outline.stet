// Why comparing totals of values compares worths first, and then how many rows are shown again.

part of outline

spec fn Viewport.scaled_value(self, was_shown: Bool, score: Int, point: Int) -> Int {
  (if was_shown and score > 0 { score + @bonus } else { score }) * point + Int(was_shown)
}

spec fn Viewport.has_values(self, rows: [Row<Id>], values: [Value]) -> Bool {
  values.size == rows.size and every index, row in rows {
    values[index] == @scaled_value(@remembers(rows, index), row.score, rows.size + 1)
  }
}

proof fn total_is_scaled<Id: Key + Copy + Owned>(
  viewport: Viewport<Id>,
  rows: [Row<Id>],
  values: [Value],
  chosen: [Int],
) {
  require viewport.has_values(rows, values)
  claim selection.total(values, chosen, 0)
    == viewport.worth(rows, chosen) * (rows.size + 1) + viewport.shown_again(rows, chosen)

  total_is_scaled_up_to(viewport, rows, values, chosen, rows.size)
}

// Each importer proves this for its own type of id, so the induction isn't left to a long search.
proof fn total_is_scaled_up_to<Id: Key + Copy + Owned>(
  viewport: Viewport<Id>,
  rows: [Row<Id>],
  values: [Value],
  chosen: [Int],
  end: Int,
) {
  require viewport.has_values(rows, values) and 0 <= end <= rows.size

  spec done = range_list(0, end)
  spec score = done.sum(index => if chosen.has(index) { rows[index].score } else { 0 })
  spec shown_again = done.count(index => chosen.has(index) and viewport.remembers(rows, index))
  spec bonuses = done.count(index => {
    chosen.has(index) and viewport.remembers(rows, index) and rows[index].score > 0
  })

  claim done.sum(index => if chosen.has(index) { values[index] } else { 0 })
    == (score + viewport.bonus * bonuses) * (rows.size + 1) + shown_again

  decreases end

  if end > 0 {
    total_is_scaled_up_to(viewport, rows, values, chosen, end - 1)
    spec row = rows[end - 1]
    prove values[end - 1]
      == viewport.scaled_value(viewport.remembers(rows, end - 1), row.score, rows.size + 1)

    // A row that isn't chosen adds nothing to either side.
    cases chosen.has(end - 1)

    // These decide whether the row gets the bonus, which leaves only algebra in each case.
    cases viewport.remembers(rows, end - 1)
    cases row.score > 0
  }
}

// Whether a total that's no higher means a lower worth, or the same worth with no more rows shown
// again.
spec fn ranks_alike<Id: Key + Copy + Owned>(
  viewport: Viewport<Id>,
  rows: [Row<Id>],
  values: [Value],
  a: [Int],
  b: [Int],
) -> Bool {
  (selection.total(values, a, 0) < selection.total(values, b, 0))
      == (viewport.worth(rows, a) < viewport.worth(rows, b)
        or (viewport.worth(rows, a) == viewport.worth(rows, b)
          and viewport.shown_again(rows, a) < viewport.shown_again(rows, b)))
    and (selection.total(values, a, 0) == selection.total(values, b, 0))
      == (viewport.worth(rows, a) == viewport.worth(rows, b)
        and viewport.shown_again(rows, a) == viewport.shown_again(rows, b))
}

proof fn totals_rank_by_worth<Id: Key + Copy + Owned>(
  viewport: Viewport<Id>,
  rows: [Row<Id>],
  values: [Value],
  a: [Int],
  b: [Int],
) {
  require viewport.has_values(rows, values)
  claim ranks_alike(viewport, rows, values, a, b)

  // The number shown again is less than the scale, so it can't make up for a point of worth.
  total_is_scaled(viewport, rows, values, a)
  total_is_scaled(viewport, rows, values, b)
}

// Whether a viewport would choose these rows over the rival: by worth, then by the rows that are
// shown again, and then by the earlier rows.
spec fn Viewport.prefers(self, rows: [Row<Id>], chosen: [Int], rival: [Int]) -> Bool {
  @worth(rows, rival) < @worth(rows, chosen)
    or (@worth(rows, rival) == @worth(rows, chosen)
      and (@shown_again(rows, rival) < @shown_again(rows, chosen)
        or (@shown_again(rows, rival) == @shown_again(rows, chosen)
          and selection.is_earliest(chosen, rival, rows.size))))
}

// Showing the best rows only adds to their lead, so they're chosen again.
internal proof fn best_rows_stay_best<Id: Key + Copy + Owned>(
  before: Viewport<Id>,
  after: Viewport<Id>,
  rows: [Row<Id>],
  first: [Int],
  second: [Int],
) {
  require after.bonus == before.bonus and after.showed(rows, first)
  require before.prefers(rows, first, second) and after.prefers(rows, second, first)
  claim every index in 0..rows.size { first.has(index) == second.has(index) }

  // The second choice gives up at least as many bonuses now as it would have the first time.
  spec lead_before = before.bonuses(rows, first) - before.bonuses(rows, second)
  spec lead_after = after.bonuses(rows, first) - after.bonuses(rows, second)
  prove lead_before <= lead_after
  scaling_keeps_order(lead_before, lead_after, before.bonus)

  // So it can only tie, and to win the tie it has to show all of the first choice's rows.
  prove after.shown_again(rows, first) <= after.shown_again(rows, second)
  prove every index in 0..rows.size {
    if first.has(index) { second.has(index) }
  }

  // Then it would have tied the first time too, and won with any row that it adds.
  prove lead_after == 0
  prove before.shown_again(rows, first) <= before.shown_again(rows, second)
  prove selection.is_earliest(first, second, rows.size)
  prove every end in 0..=rows.size {
    every index in 0..end { first.has(index) == second.has(index) }
  }
}
