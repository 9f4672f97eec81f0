// Turns each row's score, and whether it was shown last time, into one value to choose rows by.

part of outline

// The value of each listed row.
fn Viewport.values_of(self, rows: [Row<Id>], listing: Listing) -> List<Value> {
  proved require listing.closing.depths == rows.map(row => row.depth)

  // The next claim implies this, but a web page and `stet add` need a short one to prove guards.
  claim result.size == listing.depths.size
  claim @has_values(listed_rows(rows, listing.closing), result)

  size = listing.depths.size
  proof listed_rows_are_at_starts(rows, listing.closing)

  // This only saves time.
  if size == rows.size {
    proof all_rows_are_listed(rows, listing.closing)
    return List.filled_by(size, index => {
      @value_of(@was_shown(rows, index), rows[index].score, size)
    })
  }

  spec listed = listed_rows(rows, listing.closing)

  // Importers need this step if their type of id has only one value, or only one case.
  prove every position, row in listed {
    first = listing.closing.start(position)
    row.score == top_score(rows, first, listing.closing.start(position + 1) - 1)
      and @remembers(listed, position) == @remembers(rows, first)
  } by {
    // The next listed row comes just after the rows inside this one.
    starts_are_listed(listing.closing, position)

    // A listed row keeps its id.
    same_id_is_remembered(self, listed, position, rows, listing.closing.start(position))
  }

  List.filled_by(size, position => {
    span = listing.span(position, rows.size)
    score = highest_score(rows, span.first, span.end)
    @value_of(@was_shown(rows, span.first), score, size)
  })
}

fn highest_score<Id: Key + Copy + Owned>(rows: [Row<Id>], first: Int, end: Int) -> Int {
  require 0 <= first < end <= rows.size
  claim result == top_score(rows, first, end - 1)

  var highest = rows[first].score
  for index in first + 1..end { highest = max(highest, rows[index].score) }
  highest
}

// A row that was shown last time gets 1, with or without a bonus, so that it wins a tie. A point of
// score is scaled to be more than all of those together, so they decide nothing else.
fn Viewport.value_of(self, was_shown: Bool, score: Int, tree_size: Size) -> Value {
  claim result == @scaled_value(was_shown, score, tree_size + 1)

  point = i128(tree_size) + 1
  if not was_shown { return score * point }
  bonus = if score > 0 { @bonus } else { 0 }
  (i128(score) + bonus) * point + 1
}
