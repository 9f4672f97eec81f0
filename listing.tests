import ./tests/helpers/listings { listing_of }

const two_trees: List<Int> = [0, 1, 2, 2, 1, 2, 3, 0, 1]

fn Listing.all_starts(self) -> List<Int> {
  List.filled_by(@depths.size + 1, position => @start(position))
}

test "every row is listed if no closed row has any inside" {
  listing = listing_of(two_trees, each([], [2, 6, 8]))
  expect listing.depths == two_trees
  expect listing.all_starts() == [0, 1, 2, 3, 4, 5, 6, 7, 8, 9]
  expect listing.position(6) == 6
}

test "the rows inside closed rows are left out" {
  listing = listing_of(two_trees, [1, 5, 7])
  expect listing.depths == [0, 1, 1, 2, 0]
  expect listing.all_starts() == [0, 1, 4, 5, 7, 9]
  expect listing.position(5) == 3
}

test "a listed row's span is the row and those that are closed inside it" {
  listing = listing_of(two_trees, [1, 7])
  expect listing.span(0, 9) == Span { first: 0, end: 1, tree_size: 9 }
  expect listing.span(1, 9) == Span { first: 1, end: 4, tree_size: 9 }
  expect listing.span(5, 9) == Span { first: 7, end: 9, tree_size: 9 }
}

test "the focus opens the rows that it's inside, and no others" {
  closed: List<Int> = [0, 1, 4, 5, 7]
  expect listing_of(two_trees, closed).all_starts() == [0, 7, 9]
  expect listing_of(two_trees, closed, focus: 5).all_starts() == [0, 1, 4, 5, 7, 9]
  expect listing_of(two_trees, closed, focus: 6).all_starts() == [0, 1, 4, 5, 6, 7, 9]
}
