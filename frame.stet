// A *frame* is what one fold is given: the rows, the budget and the focus. This checks a frame, and
// lists the rows that can be chosen.

part of outline

// Checks a frame, and returns the rows that aren't inside closed rows, and the focus's position
// among them. A focus whose path doesn't fit is dropped here, so the rest of a fold never sees one.
fn list_frame<Id: Key + Copy + Owned>(rows: [Row<Id>], budget: Int, focus: Int?) -> (Listing, Int?)
    fails Refusal {
  spec closing = closing_for(rows, budget, focus)
  claim if succeeds and focus is some(index) { 0 <= index < rows.size }
  claim if succeeds { result.0.closing == closing }
  claim if succeeds {
    result.1 == closing.position_of(fitting_focus(rows, budget, focus))
  }

  // This spares each importer a long search.
  claim succeeds == (refusal(rows.map(row => row.depth), budget, focus) is none)

  // A web page and `stet add` need this short claim to prove a fold's guards.
  claim if succeeds { budget >= 0 }

  (depths, has_marks) = shape_of(rows)
  if refusal(depths, budget, focus) is some(reason) { fail reason }

  focus_that_fits = if focus is some(index) and depths[index] < budget { focus } else { none }
  listing = if has_marks {
    Listing(depths, rows.map(row => row.is_closed), focus_that_fits)
  } else {
    Listing.whole(depths)
  }

  focus_position = focus_that_fits.map(index => listing.position(index))
  (listing, focus_position)
}

// Returns the rows' depths, and whether any row is marked as closed, in one pass.
fn shape_of<Id: Key + Copy + Owned>(rows: [Row<Id>]) -> (List<Int>, Bool) {
  // The next claim implies this, but a web page and `stet add` need a short one to prove guards.
  claim result.0.size == rows.size
  claim result.0 == rows.map(row => row.depth) and result.1 == rows.any(row => row.is_closed)

  var has_marks = false
  depths = rows.map(row => {
    has_marks = has_marks or row.is_closed
    row.depth
  })

  (depths, has_marks)
}

fn refusal(depths: [Int], budget: Int, focus: Int?) -> Refusal? {
  // A web page and `stet add` need these short claims to prove the guards that follow a call.
  claim if result is none { budget >= 0 }
  claim if result is none and focus is some(index) { 0 <= index < depths.size }

  if tree.first_misplaced(depths) is some(index) { return :misplaced_row(index) }
  if focus is some(index) and not 0 <= index < depths.size { return :no_such_focus(index) }
  if budget < min(depths.size, 1) { return :no_room(budget) }
  none
}
