// Why what's known of a choice among the listed rows carries over to the whole tree.

part of outline

proof fn listed_indexes_are_starts(closing: Closing, end: Int) {
  require 0 <= end <= closing.depths.size

  spec indexes = range_list(0, end).filter(index => closing.is_listed(index))
  claim indexes.size == closing.position(end)
  claim every position, index in indexes { index == closing.start(position) }

  decreases end

  if end > 0 {
    listed_indexes_are_starts(closing, end - 1)
    if closing.is_listed(end - 1) { listed_row_is_a_start(closing, end - 1) }
  }
}

internal proof fn listed_rows_are_at_starts<Id: Key + Copy + Owned>(
  rows: [Row<Id>],
  closing: Closing,
) {
  require closing.depths.size == rows.size

  spec listed = listed_rows(rows, closing)
  claim listed.size == closing.size()
  claim every position, row in listed {
    index = closing.start(position)
    index < rows.size and identical(row, scored_row(rows, closing, index))
  }

  listed_indexes_are_starts(closing, rows.size)
}

internal proof fn all_rows_are_listed<Id: Key + Copy + Owned>(rows: [Row<Id>], closing: Closing) {
  require closing.depths.size == rows.size and closing.size() == rows.size
  claim identical(listed_rows(rows, closing), rows)

  listed_rows_are_at_starts(rows, closing)
  prove every index in 0..=rows.size { closing.start(index) == index } by {
    starts_rise(closing, index, rows.size)
  }

  prove every index in 0..rows.size { closing.inside(index) == 0 } by {
    starts_are_listed(closing, index)
  }
}

proof fn listing_has_listed_rows<Id: Key + Copy + Owned>(
  rows: [Row<Id>],
  closing: Closing,
  depths: [Int],
) {
  require closing.depths == rows.map(row => row.depth) and closing.lists(depths)

  spec listed = listed_rows(rows, closing)
  claim depths == listed.map(row => row.depth)
  claim if tree.is_tree(closing.depths) { tree.is_tree(depths) } by {
    // Leaving out the rows inside closed rows leaves every other row its parent.
    listed_rows_are_a_tree(closing, depths)
  }

  claim every index in 0..rows.size {
    if closing.is_listed(index) {
      position = closing.position(index)
      0 <= position < listed.size and identical(listed[position], scored_row(rows, closing, index))
    }
  } by {
    listed_row_is_a_start(closing, index)
  }

  listed_rows_are_at_starts(rows, closing)
}

proof fn lines_show_the_choice(closing: Closing, depths: [Int], chosen: [Int], lines: [Line]) {
  require closing.lists(depths) and tree.are_rows_in_order(chosen, depths.size)
  require selection.has_ancestors(depths, chosen)
  require layout.shown_rows(lines) == chosen.map(position => closing.start(position))
  claim chosen_in(lines, closing) == chosen
  claim every index: Int {
    layout.shows(lines, index) == layout.shown_rows(lines).has(index)
  }

  claim every index in 0..closing.depths.size {
    layout.shows(lines, index) == (closing.is_listed(index) and chosen.has(closing.position(index)))
  }

  claim every line in lines {
    if line.shown_row() is some(row) {
      every above in 0..row {
        if tree.is_ancestor(closing.depths, above, row) { layout.shows(lines, above) }
      }
    }
  }

  prove every position in chosen {
    closing.is_listed(closing.start(position))
      and closing.position(closing.start(position)) == position
  } by {
    starts_are_listed(closing, position)
  }

  prove every index in 0..closing.depths.size {
    layout.shows(lines, index) == (closing.is_listed(index) and chosen.has(closing.position(index)))
  } by {
    if closing.is_listed(index) { listed_row_is_a_start(closing, index) }
  }

  prove every row in 0..closing.depths.size {
    every above in 0..row {
      if layout.shows(lines, row) and tree.is_ancestor(closing.depths, above, row) {
        layout.shows(lines, above)
      }
    }
  } by {
    ancestors_are_the_same(closing, depths, closing.position(above), closing.position(row))
  }
}

// A shown row is listed, so any row above it that's marked as closed was opened by the focus.
proof fn only_the_focus_opens_rows<Id: Key + Copy + Owned>(
  rows: [Row<Id>],
  budget: Int,
  focus: Int?,
  lines: [Line],
) {
  spec depths = rows.map(row => row.depth)

  require every line in lines { layout.is_true_to(line, closing_for(rows, budget, focus)) }

  claim every line in lines {
    if line.shown_row() is some(row) {
      every above in 0..row {
        if rows[above].is_closed and tree.is_ancestor(depths, above, row) {
          focus is some(index)
            and tree.is_ancestor(depths, above, index)
            and rows[index].depth < budget
        }
      }
    }
  }
}

proof fn same_id_is_remembered<Id: Key + Copy + Owned>(
  viewport: Viewport<Id>,
  listed: [Row<Id>],
  position: Int,
  rows: [Row<Id>],
  index: Int,
) {
  require 0 <= position < listed.size and 0 <= index < rows.size
  require listed[position].id == rows[index].id
  claim viewport.remembers(listed, position) == viewport.remembers(rows, index)
}

// If the ids are distinct, remembering the ids that were shown is remembering the choice.
internal proof fn listed_rows_are_remembered<Id: Key + Copy + Owned>(
  viewport: Viewport<Id>,
  rows: [Row<Id>],
  closing: Closing,
  lines: [Line],
) {
  require closing.depths.size == rows.size and rows.all_distinct(row => row.id)
  require every line in lines { layout.is_true_to(line, closing) }
  require every id: Id {
    viewport.shown_ids.has(id)
      == any index in 0..rows.size { has_id(rows, index, id) and layout.shows(lines, index) }
  }

  claim viewport.showed(listed_rows(rows, closing), chosen_in(lines, closing))

  listed_rows_are_at_starts(rows, closing)
  prove every index, row in rows {
    has_id(rows, index, row.id)
      and viewport.remembers(rows, index) == viewport.shown_ids.has(row.id)
  }

  prove every index in 0..rows.size {
    viewport.remembers(rows, index) == layout.shows(lines, index)
  }

  prove every index: Int {
    layout.shows(lines, index) == layout.shown_rows(lines).has(index)
  }

  prove every index in layout.shown_rows(lines) {
    closing.start(closing.position(index)) == index
  } by {
    listed_row_is_a_start(closing, index)
  }

  prove every position in 0..closing.size() {
    chosen_in(lines, closing).has(position) == layout.shows(lines, closing.start(position))
  } by {
    starts_are_listed(closing, position)
  }
}
