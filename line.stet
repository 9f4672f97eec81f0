// The lines that a fold returns. They're part of the public module, since a library can't hand
// Python or Rust a type from a private one, even if it has a public alias.

part of outline

// One line of the display. An index is a position in the tree's rows, and a depth is the number of
// levels to indent by.
pub type Line =
  | row(index: Int, depth: Int)
  // Stands for `count` hidden rows, starting at `first`. It's as deep as the shallowest of them.
  | summary(first: Int, count: Size, depth: Int)
  // A row that also reports how many rows are hidden directly above and below it, because there was
  // no room for their summaries.
  | crowded(index: Int, depth: Int, above: Size, below: Size)
  // A closed row, with the number of rows inside it. `above` and `below` are as for a crowded row,
  // and are both 0 unless the display is crowded.
  | closed(index: Int, depth: Int, inside: Size, above: Size, below: Size)

// The index of the row that this line shows, or none for a summary.
pub fn Line.shown_row(self) -> Int? {
  match self {
    :row(index, _) | :crowded(index, _, _, _) | :closed(index, _, _, _, _) => index
    :summary(_, _, _) => none
  }
}

// The number of hidden rows that this line accounts for.
pub fn Line.hidden_count(self) -> Int {
  match self {
    :row(_, _) => 0
    :summary(_, count, _) => count
    :crowded(_, _, above, below) => above + below
    :closed(_, _, inside, above, below) => above + inside + below
  }
}

pub fn Line.depth(self) -> Int {
  match self {
    :row(_, depth)
      | :summary(_, _, depth)
      | :crowded(_, depth, _, _)
      | :closed(_, depth, _, _, _) => depth
  }
}

// The first of the rows that this line shows or counts.
pub spec fn Line.start(self) -> Int {
  match self {
    :row(index, _) => index
    :summary(first, _, _) => first
    :crowded(index, _, above, _) | :closed(index, _, _, above, _) => index - above
  }
}

// The position just past the rows that this line shows or counts.
pub spec fn Line.end(self) -> Int {
  match self {
    :row(index, _) => index + 1
    :summary(first, count, _) => first + count
    :crowded(index, _, _, below) => index + 1 + below
    :closed(index, _, inside, _, below) => index + 1 + inside + below
  }
}

// The number of rows that this line says are closed inside its row.
pub spec fn Line.inside(self) -> Int {
  if self is :closed(_, _, inside, _, _) { inside } else { 0 }
}

pub spec fn Line.is_crowded(self) -> Bool {
  self is :crowded(_, _, _, _) or (self is :closed(_, _, _, above, below) and above + below > 0)
}

// Returns the line's start and end, or none if it reaches outside a tree of this size.
fn Line.bounds(self, tree_size: Size) -> (Int, Int)? {
  claim (result is not none) == (0 <= @start() and @end() <= tree_size)
  claim if result is some((first, end)) { first == @start() and end == @end() }

  first: i128 = match self {
    :row(index, _) | :summary(index, _, _) => index
    :crowded(index, _, above, _) | :closed(index, _, _, above, _) => i128(index) - above
  }

  end = first + @hidden_count() + Int(@shown_row() is not none)
  if first < 0 or end > tree_size { return none }
  (Int(first), Int(end))
}
