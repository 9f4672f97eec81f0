// The rows that aren't inside closed rows are *listed*. They make a smaller tree, in which a closed
// row is a leaf, and that's the tree that rows are chosen from. A row has a *position* there, and
// an
// *index* in the whole tree.

import ./tree

pub type Listing {
  // The depth of each listed row.
  pub readonly depths: List<Int>,
  // The index of each listed row, and then the size of the whole tree. It's none if no row is
  // marked as closed, so that such a tree pays nothing for it.
  starts: List<Int>?,
}

// Lists a tree in which no row is marked as closed.
pub fn Listing.whole(take depths: List<Int>) -> Listing { Listing { depths, starts: none } }

// Lists a tree, given which rows are marked as closed. Those that the focus is inside are open.
pub fn Listing.new(depths: [Int], marks: [Bool], focus: Int?) -> Listing {
  // Finding the path first means that only the outermost closed rows are searched for their ends.
  path = if focus is some(row) { tree.path_to(depths, row) } else { [] }
  var listed_depths = List<Int>(), starts = List<Int>(), index = 0
  while index < depths.size {
    listed_depths.push(depths[index])
    starts.push(index)
    holds_focus = path.get(depths[index]) == index and focus != index
    index = if marks[index] and not holds_focus {
      tree.subtree_end(depths, index)
    } else {
      index + 1
    }
  }

  starts.push(index)
  Listing { depths: listed_depths, starts }
}

// The index of the row at this position, or the size of the whole tree for the position past the
// last. A listed row stands for all of the rows from its start up to the next one's.
pub fn Listing.start(self, position: Int) -> Int {
  if @starts is some(starts) { starts[position] } else { position }
}

// How many rows of the whole tree the listed rows in `from..end` stand for.
pub fn Listing.count(self, from: Int, end: Int) -> Int { @start(end) - @start(from) }

// The position of a listed row.
pub fn Listing.position(self, index: Int) -> Int {
  if @starts is some(starts) { starts.partition_point(start => start < index) } else { index }
}
