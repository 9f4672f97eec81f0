// Chooses which rows of a large hierarchy to show in a fixed number of lines. It keeps the most
// valuable rows with their ancestors, and summarizes the rest.
//
//     var viewport = Viewport<Text>.new(bonus: 5)
//     lines = viewport.fold(rows, budget: 20, focus: cursor)   // for each frame

pub module

// Each importer proves this module's guards again for its own ids, and a web page or `stet add` can
// only use short claims and `where` clauses for that. So some claims repeat part of a long one.
must only panic explicitly
must terminate

// `line` and `hits` are the rest of the public interface. `terms` defines the words in a fold's
// claims, and `frame`, `ids` and `values` have its helpers.
part line, hits, terms, frame, ids, values, proofs/outline, proofs/closed, proofs/choice

import ./layout
import ./listing {
  Closing, Listing, ancestors_are_the_same, closing_of, listed_row_is_a_start,
  listed_rows_are_a_tree, starts_are_listed, starts_rise,
}
import ./search { Value }
import ./selection
import ./tree

// One row of the tree. A tree is a list of these in display order, so each row is followed by its
// descendants. There can be several roots.
pub data Row<Id: Key + Copy + Owned> {
  // Identifies the row from one fold to the next, even if it has moved.
  id: Id,
  // This is 0 for a root, and otherwise one more than the parent's.
  depth: Int,
  // What it's worth to show the row. Hiding it is worth 0.
  score: Int = 0,
  // Hides the rows inside this one, unless the focus is among them and its path fits. A closed row
  // scores the highest of its own score and theirs.
  is_closed: Bool = false,
}

pub type Refusal =
  // The row's depth is negative, or it has no parent above it.
  | misplaced_row(index: Int)
  // The focus isn't the index of a row.
  | no_such_focus(index: Int)
  // The budget is negative, or it's 0 and there are rows to account for.
  | no_room(budget: Int)

Refusal is Shown {
  fn text(self) -> Text {
    match self {
      :misplaced_row(index) => "row {index} has a depth that doesn't follow from the rows above it"
      :no_such_focus(index) => "the focus is on row {index}, which doesn't exist"
      :no_room(budget) => "the outline can't be folded into {budget} lines"
    }
  }
}

// A display that a tree is folded into, again and again. It remembers which rows it showed last.
pub type Viewport<Id: Key + Copy + Owned> { bonus: Int, shown_ids: Set<Id> } where bonus >= 0

// A row that the last fold showed has the bonus added to its score, if that's above 0, so that
// small changes in the scores don't make rows come and go. A rival has to beat the bonus, and not
// just equal it. It panics if the bonus is negative, which could make rows alternate forever.
pub fn Viewport.new(bonus: Int) -> Viewport<Id> {
  claim result.bonus == bonus and result.shown_ids.is_empty()

  // A failure or a `require` would have to be dealt with even by callers whose bonus is good.
  if bonus < 0 { panic("a viewport's bonus can't be negative: {bonus}") }
  Viewport { bonus, shown_ids: Set() }
}

// Returns at most `budget` lines, from top to bottom. `focus` is the index of a row that has to be
// among them if it and its ancestors fit. With `show_neighbors`, so do the row just after it and
// then the row just before it, if they fit with a line for every summary. A refused call leaves the
// viewport as it was.
pub fn Viewport.fold(
  edit self,
  rows: [Row<Id>],
  budget: Int,
  focus: Int? = none,
  show_neighbors: Bool = false,
) -> List<Line> fails Refusal {
  spec tree_depths = rows.map(row => row.depth)
  spec before = old self

  // The rules for choosing rows are about those that aren't inside closed rows. A choice is a list
  // of positions among them.
  spec closing = closing_for(rows, budget, focus)
  spec listed = listed_rows(rows, closing)
  spec listed_depths = listed.map(row => row.depth)
  spec listed_focus = closing.position_of(fitting_focus(rows, budget, focus))
  spec neighbors = selection.kept_neighbors(listed_depths, budget, listed_focus, show_neighbors)

  // Only bad input is refused.
  claim succeeds
    == (tree.is_tree(tree_depths)
      and (if focus is some(index) { 0 <= index < rows.size } else { true })
      and (budget >= 1 or (budget == 0 and rows.is_empty())))
  claim if fails { identical(self, old self) }

  // A refusal names something that really is wrong.
  claim if fails :misplaced_row(index) {
    0 <= index < rows.size and not tree.has_place(tree_depths, index)
  }

  claim if fails :no_such_focus(index) { focus == index and not 0 <= index < rows.size }
  claim if fails :no_room(lines) { lines == budget and budget < min(rows.size, 1) }

  claim if succeeds { result.size <= budget }

  // Every shown row has its ancestors shown.
  claim if succeeds {
    every line in result {
      if line.shown_row() is some(row) {
        every above in 0..row {
          if tree.is_ancestor(tree_depths, above, row) { layout.shows(result, above) }
        }
      }
    }
  }

  // The focus is shown if there's a line for it and for each of its ancestors.
  claim if succeeds and focus is some(index) and rows[index].depth + 1 <= budget {
    layout.shows(result, index)
  }

  // No row is shown from inside a closed row, unless the focus is inside it too, and its path fits.
  claim if succeeds {
    every line in result {
      if line.shown_row() is some(row) {
        every above in 0..row {
          if rows[above].is_closed and tree.is_ancestor(tree_depths, above, row) {
            focus is some(index)
              and tree.is_ancestor(tree_depths, above, index)
              and rows[index].depth < budget
          }
        }
      }
    }
  }

  claim if succeeds { layout.total_rows(result) == rows.size }

  // The total isn't right by accident: no row is left out, repeated, out of order or out of place.
  claim if succeeds { layout.covers(result, rows.size) }
  claim if succeeds {
    every line in result { layout.is_indented(line, tree_depths) }
  }

  // A line says that its row is closed just if rows are closed inside it, and says how many.
  claim if succeeds {
    every line in result { layout.is_true_to(line, closing) }
  }

  // Each hidden run is counted in one place. That's a summary of its own, unless the rows that are
  // shown leave too few lines, and then every line is used.
  claim if succeeds { layout.keeps_runs_whole(result) }
  claim if succeeds {
    needed = layout.lines_taken(chosen_in(result, closing), 0, listed.size)
    result.size == min(needed, budget) and layout.is_crowded(result) == (needed > budget)
  }

  // The claims below compare the result with every allowed choice, and it's one of them itself.
  claim if succeeds {
    chosen = chosen_in(result, closing)
    crowding = layout.crowding(chosen, listed.size, budget)
    selection.is_allowed(chosen, listed_depths, budget, listed_focus, neighbors, crowding)
  }

  // Lines are only crowded if every choice would leave at least as many summaries without a line.
  claim if succeeds and layout.is_crowded(result) {
    crowding = layout.crowding(chosen_in(result, closing), listed.size, budget)
    every rival: List<Int> {
      not selection.is_allowed(rival, listed_depths, budget, listed_focus, [], crowding - 1)
    }
  }

  // No summary is crowded to make room for a neighbor.
  claim if succeeds and layout.is_crowded(result) { neighbors.is_empty() }

  // Each neighbor that's asked for is shown if there's room for it, whatever the rows are worth.
  claim if succeeds and show_neighbors {
    selection.has_neighbors_that_fit(
      chosen_in(result, closing),
      listed_depths,
      budget,
      listed_focus,
    )
  }

  // No other choice is worth more, and one that shows more of the last fold's rows is worth less.
  claim if succeeds and listed.size > budget {
    chosen = chosen_in(result, closing)
    crowding = layout.crowding(chosen, listed.size, budget)
    every rival: List<Int> {
      if selection.is_allowed(rival, listed_depths, budget, listed_focus, neighbors, crowding) {
        before.worth(listed, rival) <= before.worth(listed, chosen)
          and if before.shown_again(listed, rival) > before.shown_again(listed, chosen) {
            before.worth(listed, rival) < before.worth(listed, chosen)
          }
      }
    }
  }

  // If that's a tie too, the earlier rows win.
  claim if succeeds and listed.size > budget {
    chosen = chosen_in(result, closing)
    crowding = layout.crowding(chosen, listed.size, budget)
    every rival: List<Int> {
      if selection.is_allowed(rival, listed_depths, budget, listed_focus, neighbors, crowding)
          and before.worth(listed, rival) == before.worth(listed, chosen)
          and before.shown_again(listed, rival) == before.shown_again(listed, chosen) {
        selection.is_earliest(chosen, rival, listed.size)
      }
    }
  }

  // No flicker: if just the same rows could be shown again, none of them goes unless the scores
  // rise, by more than the bonus for each one that goes and still scores above 0.
  claim if succeeds and listed.size > budget {
    chosen = chosen_in(result, closing)
    crowding = layout.crowding(chosen, listed.size, budget)
    every same: List<Int> {
      dropped = before.bonuses(listed, same) - before.bonuses(listed, chosen)
      if before.showed(listed, same)
          and selection.is_allowed(same, listed_depths, budget, listed_focus, neighbors, crowding) {
        (every index in 0..listed.size {
          if same.has(index) { chosen.has(index) }
        }) or total_score(listed, chosen) > total_score(listed, same) + before.bonus * dropped
      }
    }
  }

  // Idle rows keep nothing out: if none of the last fold's rows scores above 0, no choice has
  // higher scores, whatever the bonus.
  claim if succeeds and listed.size > budget and before.is_idle(listed) {
    chosen = chosen_in(result, closing)
    crowding = layout.crowding(chosen, listed.size, budget)
    every rival: List<Int> {
      if selection.is_allowed(rival, listed_depths, budget, listed_focus, neighbors, crowding) {
        total_score(listed, rival) <= total_score(listed, chosen)
      }
    }
  }

  // No line is spent on hiding a single row, or a single closed one, unless its score is negative.
  claim if succeeds {
    every line in result {
      if line is :summary(first, count, _) and count <= 1 + closing.inside(first) {
        scored_row(rows, closing, first).score < 0
      }
    }
  }

  // No line is left blank while a listed row is hidden, unless a score is negative.
  claim if succeeds and listed.all(row => row.score >= 0) {
    result.size == min(listed.size, budget)
  }

  // If the rows that aren't inside closed rows fit, they're all shown.
  claim if succeeds and listed.size <= budget {
    every index in 0..rows.size { layout.shows(result, index) == closing.is_listed(index) }
  }

  claim if succeeds and listed.size <= budget {
    every position in 0..listed.size { chosen_in(result, closing).has(position) }
  }

  // The lines depend on the past only through which rows are chosen.
  claim if succeeds {
    chosen = chosen_in(result, closing)
    tree.are_rows_in_order(chosen, listed.size)
      and result == layout.lay_out(list_frame(rows, budget, focus).0, chosen, budget)
  }

  // The viewport remembers just the rows that it showed, and keeps its bonus.
  claim @bonus == old @bonus
  claim if succeeds {
    every id: Id {
      @shown_ids.has(id)
        == any index in 0..rows.size { has_id(rows, index, id) and layout.shows(result, index) }
    }
  }

  (listing, focus_position) = list_frame(rows, budget, focus)
  proof listing_has_listed_rows(rows, closing, listing.depths)

  // Rows that fit are all shown, whatever they're worth, so they aren't looked up.
  size = listing.depths.size
  values = if size > budget { @values_of(rows, listing) } else { List.filled(size, Value(0)) }

  // The choice is made in the tree that the claims speak of.
  prove listing.depths == listed_depths and focus_position == listed_focus
  chosen = selection.choose_rows(listing.depths, values, budget, focus_position, show_neighbors)
  proof choice_follows_rules(self, listed, values, budget, listed_focus, show_neighbors, chosen)

  @shown_ids = ids_at(rows, listing, chosen)
  lines = layout.lay_out(listing, chosen, budget)
  proof lines_show_the_choice(closing, listing.depths, chosen, lines)

  // Without this, each importer would need a long search, for its own type of id.
  proof only_the_focus_opens_rows(rows, budget, focus, lines)
  lines
}
