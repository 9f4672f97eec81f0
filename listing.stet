// The rows that aren't inside closed rows are *listed*. They make a smaller tree, in which a closed
// row is a leaf, and that's the tree that rows are chosen from. A row has a *position* there, and
// an *index* in the whole tree.

part proofs/listing

import ./tree

// A whole tree, and whether each of its rows is closed in this fold.
pub spec data Closing { depths: List<Int>, closed: List<Bool> }

// A row is closed if it's marked as closed, and the focus isn't inside it.
pub spec fn closing_of(depths: [Int], marks: [Bool], focus: Int?) -> Closing {
  closed = range_list(0, marks.size).map(index => {
    marks[index] and not (focus is some(row) and tree.is_ancestor(depths, index, row))
  })

  Closing { depths, closed }
}

pub spec fn Closing.is_closed(self, index: Int) -> Bool {
  0 <= index < @closed.size and @closed[index]
}

// The number of rows inside this one if it's closed, and otherwise 0.
pub spec fn Closing.inside(self, index: Int) -> Int {
  if not (0 <= index < @depths.size and @is_closed(index)) { return 0 }
  tree.next_no_deeper(@depths, index + 1, @depths[index]) - (index + 1)
}

// Whether the row isn't inside a closed row.
pub spec fn Closing.is_listed(self, index: Int) -> Bool {
  every above in 0..index {
    not (@is_closed(above) and tree.is_ancestor(@depths, above, index))
  }
}

// The number of listed rows above this one.
pub spec fn Closing.position(self, index: Int) -> Int {
  range_list(0, index).count(above => @is_listed(above))
}

pub spec fn Closing.position_of(self, focus: Int?) -> Int? {
  if focus is some(index) { @position(index) } else { none }
}

// The number of listed rows.
pub spec fn Closing.size(self) -> Int { @position(@depths.size) }

// The index of the listed row at this position, or the size of the whole tree past the last.
pub spec fn Closing.start(self, position: Int) -> Int {
  claim 0 <= result <= @depths.size
  decreases position

  if position <= 0 { return 0 }
  above = @start(position - 1)
  min(above + 1 + @inside(above), @depths.size)
}

// Whether these are the depths of the listed rows.
pub spec fn Closing.lists(self, depths: [Int]) -> Bool {
  depths.size == @size() and every position, depth in depths {
    @start(position) < @depths.size and depth == @depths[@start(position)]
  }
}

pub type Listing {
  pub readonly closing: ProofOnly<Closing>,
  // The depth of each listed row.
  pub readonly depths: List<Int>,
  // The index of each listed row, and then the size of the whole tree. It's none if no row is
  // marked as closed, so that such a tree pays nothing for it.
  starts: List<Int>?,
}
  claim @closing.depths.size <= 1 << 48 and @closing.lists(@depths)
  claim if @starts is some(starts) {
    starts.size == @depths.size + 1
      and every position, start in starts { start == @closing.start(position) }
  } else {
    every index in 0..@closing.depths.size { not @closing.is_closed(index) }
  }

// Lists a tree in which no row is marked as closed.
pub fn Listing.whole(take depths: List<Int>) -> Listing {
  claim result.closing == Closing { depths: old depths, closed: (old depths).map(_ => false) }

  spec closing = Closing { depths, closed: depths.map(_ => false) }
  proof open_tree_is_listed(closing)
  Listing { closing: proof_only(closing), depths, starts: none }
}

// Lists a tree, given which rows are marked as closed. Those that the focus is inside are open.
pub fn Listing.new(depths: [Int], marks: [Bool], focus: Int?) -> Listing {
  require marks.size == depths.size
  proved require tree.is_tree(depths)
  proved require if focus is some(row) { 0 <= row < depths.size }
  claim result.closing == closing_of(depths, marks, focus)

  spec closing = closing_of(depths, marks, focus)

  // Finding the path first means that only the outermost closed rows are searched for their ends.
  path = if focus is some(row) { tree.path_to(depths, row) } else { [] }
  var listed_depths = List<Int>(), starts = List<Int>(), index = 0
  while index < depths.size {
    invariant index == closing.start(starts.size) and listed_depths.size == starts.size
    invariant every position, start in starts {
      start == closing.start(position)
        and start < depths.size
        and listed_depths[position] == depths[start]
    }

    proof starts_are_listed(closing, starts.size)

    listed_depths.push(depths[index])
    starts.push(index)
    holds_focus = path.get(depths[index]) == index and focus != index

    // The path has one ancestor of the focus at each depth.
    prove holds_focus == (focus is some(row) and tree.is_ancestor(depths, index, row))
    index = if marks[index] and not holds_focus {
      tree.subtree_end(depths, index)
    } else {
      index + 1
    }
  }

  proof starts_are_listed(closing, starts.size)
  starts.push(index)
  Listing { closing: proof_only(closing), depths: listed_depths, starts }
}

// The index of the row at this position, or the size of the whole tree for the position past the
// last. A listed row stands for all of the rows from its start up to the next one's.
pub fn Listing.start(self, position: Int) -> Int {
  proved require 0 <= position <= @depths.size
  claim result == @closing.start(position)

  if @starts is some(starts) { return starts[position] }
  position
}

// The rows of the whole tree that a listed row stands for: itself, and any that are closed inside.
pub data Span { first: Int, end: Int, tree_size: Int } where 0 <= first < end <= tree_size

// A span's `where` lets a caller index the rows without knowing how they were listed.
pub fn Listing.span(self, position: Int, tree_size: Int) -> Span {
  proved require 0 <= position < @depths.size and tree_size == @closing.depths.size
  claim result.tree_size == tree_size
  claim result.first == @closing.start(position) and result.end == @closing.start(position + 1)

  Span { first: @start(position), end: @start(position + 1), tree_size }
}

// How many rows of the whole tree the listed rows in `from..end` stand for.
pub fn Listing.count(self, from: Int, end: Int) -> Size {
  proved require 0 <= from <= end <= @depths.size
  claim result == @closing.start(end) - @closing.start(from) and result >= end - from

  proof starts_rise(@closing, from, end)
  @start(end) - @start(from)
}

// The position of a listed row.
pub fn Listing.position(self, index: Int) -> Int {
  proved require 0 <= index < @closing.depths.size and @closing.is_listed(index)
  claim result == @closing.position(index)

  proof listed_row_is_a_start(@closing, index)
  if @starts is some(starts) {
    prove every a in 0..starts.size {
      every b in a..starts.size { starts[a] + (b - a) <= starts[b] }
    } by {
      starts_rise(@closing, a, b)
    }

    return starts.partition_point(start => start < index)
  }

  index
}
