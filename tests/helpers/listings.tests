import /listing { Listing }

// Lists a tree, given its depths and the indexes of the rows that are marked as closed.
pub fn listing_of(depths: [Int], closed: [Int] = [], focus: Int? = none) -> Listing {
  Listing(depths, List.filled_by(depths.size, index => closed.has(index)), focus)
}
