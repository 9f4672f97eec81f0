import ./tests/helpers/listings { listing_of }

const depths: List<Int> = [0, 0, 1, 2, 1, 2, 2, 2, 1]

test "each hidden run gets one summary, as deep as its shallowest row" {
  expect lines_needed([1, 4, 6], depths.size) == 7
  expect lay_out(listing_of(depths), [1, 4, 6], 7) == [
    :summary(first: 0, count: 1, depth: 0),
    :row(index: 1, depth: 0),
    :summary(first: 2, count: 2, depth: 1),
    :row(index: 4, depth: 1),
    :summary(first: 5, count: 1, depth: 2),
    :row(index: 6, depth: 2),
    :summary(first: 7, count: 2, depth: 1),
  ]
}

test "with no rows shown, one summary stands for the whole tree" {
  expect lines_needed([], depths.size) == 1
  expect lay_out(listing_of(depths), [], 5) == [:summary(first: 0, count: 9, depth: 0)]
}

test "where nothing is hidden there's no summary" {
  expect lines_needed([0, 1], 2) == 2 and lines_needed([], 0) == 0
  expect lay_out(listing_of([0, 1]), [0, 1], 5) == [:row(0, 0), :row(1, 1)]
  expect lay_out(listing_of([]), [], 5) == []
}

test "spare lines go to a run that ends the tree, and then to the others from the top" {
  expect lay_out(listing_of(depths), [1, 4, 6], 5) == [
    :summary(first: 0, count: 1, depth: 0),
    :row(index: 1, depth: 0),
    :crowded(index: 4, depth: 1, above: 2, below: 0),
    :crowded(index: 6, depth: 2, above: 1, below: 0),
    :summary(first: 7, count: 2, depth: 1),
  ]
}

test "if no run ends the tree, spare lines go to the runs from the top" {
  expect lay_out(listing_of([0, 0, 1, 1]), [1, 3], 3) == [
    :summary(first: 0, count: 1, depth: 0),
    :row(index: 1, depth: 0),
    :crowded(index: 3, depth: 1, above: 1, below: 0),
  ]
}

test "with no spare lines, the rows carry every count" {
  expect lay_out(listing_of(depths), [1, 4, 6], 3) == [
    :crowded(index: 1, depth: 0, above: 1, below: 0),
    :crowded(index: 4, depth: 1, above: 2, below: 0),
    :crowded(index: 6, depth: 2, above: 1, below: 2),
  ]
}

test "a closed row has the count inside it, apart from the counts above and below" {
  // Rows 0, 1, 2, 4 and 8 are listed.
  listing = listing_of(depths, closed: [2, 4])
  expect lay_out(listing, [1, 3], 5)[2..] == [
    :summary(first: 2, count: 2, depth: 1),
    :closed(index: 4, depth: 1, inside: 3, above: 0, below: 0),
    :summary(first: 8, count: 1, depth: 1),
  ]

  expect lay_out(listing, [1, 3], 2)[1]
    == :closed(index: 4, depth: 1, inside: 3, above: 2, below: 1)
}
