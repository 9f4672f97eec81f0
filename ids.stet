// How a fold reads its rows' ids.
//
// If an id is a variant with one case, the prover can't tell that equal indexes have the same id.
// So a fold only reads an id here, by its row's index, and its other proofs never look at one.
// Claims use `has_id` and `remembers`, and code uses `id_at` and `was_shown`, which are proved to
// agree with them.

part of outline

spec fn has_id<Id: Key + Copy + Owned>(rows: [Row<Id>], index: Int, id: Id) -> Bool {
  opaque

  0 <= index < rows.size and rows[index].id == id
}

fn id_at<Id: Key + Copy + Owned>(rows: [Row<Id>], index: Int) -> Id {
  require 0 <= index < rows.size
  claim every id: Id { (result == id) == has_id(rows, index, id) }

  rows[index].id
}

// Whether the last fold showed this row's id. It doesn't use `has`, since the prover can't match a
// claim's `has` with the code's if the id is `Box<()>`.
spec fn Viewport.remembers(self, rows: [Row<Id>], index: Int) -> Bool {
  opaque

  0 <= index < rows.size and @shown_ids.position(rows[index].id) is not none
}

fn Viewport.was_shown(self, rows: [Row<Id>], index: Int) -> Bool {
  require 0 <= index < rows.size
  claim result == @remembers(rows, index)

  @shown_ids.has(rows[index].id)
}

// The ids of the listed rows at these positions.
fn ids_at<Id: Key + Copy + Owned>(rows: [Row<Id>], listing: Listing, positions: [Int]) -> Set<Id> {
  proved require listing.closing.depths.size == rows.size
  proved require tree.are_rows_in_order(positions, listing.depths.size)
  claim every id: Id {
    result.has(id) == any index in 0..rows.size {
      has_id(rows, index, id)
        and positions.map(position => listing.closing.start(position)).has(index)
    }
  }

  // This names the row that each id came from, which can't be told from an id with only one value.
  prove every position in positions {
    index = listing.closing.start(position)
    index < rows.size and positions.map(each => listing.closing.start(each)).has(index)
  }

  Set.of(positions.map(position => id_at(rows, listing.span(position, rows.size).first)))
}
