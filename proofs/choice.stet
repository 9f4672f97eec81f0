// Why the rows with the highest total value follow a fold's rules, which speak of scores, bonuses
// and neighbors.

part of outline

// This takes what `selection.choose_rows` claims of the chosen rows.
proof fn choice_follows_rules<Id: Key + Copy + Owned>(
  viewport: Viewport<Id>,
  rows: [Row<Id>],
  values: [Value],
  budget: Int,
  focus: Int?,
  show_neighbors: Bool,
  chosen: [Int],
) {
  spec size = rows.size
  spec depths = rows.map(row => row.depth)
  spec neighbors = selection.kept_neighbors(depths, budget, focus, show_neighbors)
  spec crowding = layout.crowding(chosen, size, budget)

  require size <= 1 << 48 and tree.are_rows_in_order(chosen, size) and chosen.size <= budget
  require every row in neighbors { chosen.has(row) }
  require if size > budget {
    viewport.has_values(rows, values)
      and selection.is_allowed(chosen, depths, budget, focus, neighbors, crowding)
      and every rival: List<Int> {
        if selection.is_allowed(rival, depths, budget, focus, neighbors, crowding) {
          selection.wins(values, chosen, rival)
        }
      }
  } else {
    every row in 0..size { chosen.has(row) }
  }

  claim every rival: List<Int> {
    if size > budget { ranks_alike(viewport, rows, values, rival, chosen) }
  } by {
    totals_rank_by_worth(viewport, rows, values, rival, chosen)
  }

  // A choice that shows as many of last time's rows as there are has all of them.
  claim every same: List<Int> {
    if viewport.showed(rows, same)
        and viewport.shown_again(rows, same) <= viewport.shown_again(rows, chosen) {
      every index in 0..size {
        if same.has(index) { chosen.has(index) }
      }
    }
  }

  claim if size > budget and rows.all(row => row.score >= 0) {
    layout.lines_taken(chosen, 0, size) >= budget
  } by {
    if layout.lines_taken(chosen, 0, size) <= budget {
      selection.best_rows_fill_the_budget(depths, values, budget, focus, neighbors, chosen)
    }
  }

  claim every index in 0..size {
    if layout.is_lone(chosen, size, index) and chosen.size < budget { rows[index].score < 0 }
  } by {
    if size > budget {
      selection.summarized_row_is_a_loss(depths, values, budget, focus, neighbors, chosen, index)
    }
  }

  claim if show_neighbors {
    selection.has_neighbors_that_fit(chosen, depths, budget, focus)
  } by {
    selection.neighbors_that_fit_are_kept(depths, budget, focus, show_neighbors, chosen)
  }
}
