// Why stepping over the rows inside each closed row reaches just the listed rows, and why those
// make a tree with the same ancestors.

part of listing

// The rows inside a listed row aren't listed, and the next one is.
proof fn next_row_is_listed(closing: Closing, index: Int) {
  require 0 <= index < closing.depths.size and closing.is_listed(index)

  spec next = index + 1 + closing.inside(index)
  claim next <= closing.depths.size and closing.is_listed(next)
  claim every row in index + 1..next { not closing.is_listed(row) }
  claim closing.position(next) == closing.position(index) + 1

  prove every end in index + 1..=next { closing.position(end) == closing.position(index) + 1 }
}

pub proof fn starts_are_listed(closing: Closing, position: Int) {
  require 0 <= position <= closing.size()

  spec index = closing.start(position)
  claim closing.is_listed(index) and closing.position(index) == position
  claim (index == closing.depths.size) == (position == closing.size())
  claim if position < closing.size() {
    closing.start(position + 1) == index + 1 + closing.inside(index)
  }

  decreases position

  if position > 0 {
    starts_are_listed(closing, position - 1)
    next_row_is_listed(closing, closing.start(position - 1))
  }
}

pub proof fn starts_rise(closing: Closing, from: Int, end: Int) {
  require 0 <= from <= end <= closing.size()
  claim closing.start(end) - closing.start(from) >= end - from
  decreases end

  if from < end {
    starts_rise(closing, from, end - 1)
    starts_are_listed(closing, end - 1)
  }
}

// Each row is either a listed row or inside one, and that's the last listed row so far.
proof fn row_is_in_a_span(closing: Closing, index: Int) {
  require 0 <= index < closing.depths.size

  spec position = closing.position(index + 1) - 1
  claim 0 <= position < closing.size()
  claim closing.start(position) <= index < closing.start(position + 1)
  claim closing.is_listed(index) == (closing.start(position) == index)
  claim closing.depths[closing.start(position)] <= closing.depths[index]

  decreases index

  if index > 0 {
    row_is_in_a_span(closing, index - 1)
    spec above = closing.position(index) - 1
    starts_are_listed(closing, above)
    next_row_is_listed(closing, closing.start(above))
  }

  starts_are_listed(closing, position)
}

pub proof fn listed_row_is_a_start(closing: Closing, index: Int) {
  require 0 <= index < closing.depths.size and closing.is_listed(index)
  claim 0 <= closing.position(index) < closing.size()
    and closing.start(closing.position(index)) == index

  row_is_in_a_span(closing, index)
}

pub proof fn open_tree_is_listed(closing: Closing) {
  require every index in 0..closing.depths.size { not closing.is_closed(index) }
  claim closing.size() == closing.depths.size
  claim every index in 0..=closing.depths.size {
    closing.start(index) == index and closing.position(index) == index
  }
}

pub proof fn listed_rows_are_a_tree(closing: Closing, depths: [Int]) {
  require tree.is_tree(closing.depths) and closing.lists(depths)
  claim tree.is_tree(depths)
}

// The listed rows in `from..end` are as shallow as any row that they stand for.
proof fn spans_are_no_shallower(closing: Closing, depths: [Int], from: Int, end: Int, least: Int) {
  require closing.lists(depths) and 0 <= from <= end <= depths.size
  require every position in from..end { depths[position] >= least }
  claim every index in closing.start(from)..closing.start(end) { closing.depths[index] >= least }
  decreases end

  if from < end {
    spans_are_no_shallower(closing, depths, from, end - 1, least)
  }
}

pub proof fn spans_are_as_shallow(
  closing: Closing,
  depths: [Int],
  from: Int,
  end: Int,
  least: Int,
) {
  require closing.lists(depths) and 0 <= from < end <= depths.size
  require every position in from..end { depths[position] >= least }
  require any position in from..end { depths[position] == least }
  claim closing.start(from) < closing.start(end)
  claim every index in closing.start(from)..closing.start(end) { closing.depths[index] >= least }
  claim any index in closing.start(from)..closing.start(end) { closing.depths[index] == least }

  spans_are_no_shallower(closing, depths, from, end, least)
  starts_rise(closing, from, end)
}

// One listed row is another's ancestor in the listing just if it is in the whole tree.
pub proof fn ancestors_are_the_same(closing: Closing, depths: [Int], above: Int, position: Int) {
  require closing.lists(depths) and 0 <= above < depths.size and 0 <= position < depths.size
  claim tree.is_ancestor(depths, above, position)
    == tree.is_ancestor(closing.depths, closing.start(above), closing.start(position))

  if above < position {
    starts_rise(closing, above, position)
  } else {
    starts_rise(closing, position, above)
  }
}
