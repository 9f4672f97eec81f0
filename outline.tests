import runtime
import sim
import tasks

// Makes a list of roots, each named by its id.
fn roots(scored: [(Str, Int)]) -> List<Row<Text>> {
  scored.map(((id, score)) => Row<Text> { id, depth: 0, score })
}

fn Viewport.show(edit self, rows: [Row<Id>], budget: Int) -> List<Id> {
  @fold(rows, budget).filter_map(line => line.shown_row()).map(index => rows[index].id)
}

test "the best row is shown under its ancestors, between summaries" {
  rows: List<Row<Text>> = [
    Row { id: "app", depth: 0 },
    Row { id: "args.c", depth: 1 },
    Row { id: "help.c", depth: 1 },
    Row { id: "main.c", depth: 1, score: 100 },
    Row { id: "docs", depth: 0 },
    Row { id: "guide.md", depth: 1 },
  ]

  var viewport = Viewport<Text>.new(bonus: 5)
  expect viewport.fold(rows, budget: 4) == [
    :row(index: 0, depth: 0),
    :summary(first: 1, count: 2, depth: 1),
    :row(index: 3, depth: 1),
    :summary(first: 4, count: 2, depth: 0),
  ]

  expect viewport.fold(rows, budget: 2, focus: 2)
    == [:row(index: 0, depth: 0), :crowded(index: 2, depth: 1, above: 1, below: 3)]
}

test "a focus whose path doesn't fit is passed over" {
  depths = [0, 0, 1, 1, 2, 2, 2, 0, 0, 0]
  scores = [0, 0, 0, 0, 0, -7, 0, 0, 0, 9]
  rows = List.filled_by(depths.size, id => Row { id, depth: depths[id], score: scores[id] })
  var viewport = Viewport<Int>.new(bonus: 5)
  expect viewport.fold(rows, budget: 2, focus: 5) == [:summary(0, 9, 0), :row(9, 0)]
}

test "a shown row keeps its place until a rival beats its bonus" {
  var viewport = Viewport<Text>.new(bonus: 5)
  expect viewport.show(roots([("a", 10), ("b", 0), ("c", 9)]), 2) == ["a"]
  expect viewport.show(roots([("a", 10), ("b", 0), ("c", 14)]), 2) == ["a"]
  expect viewport.show(roots([("a", 10), ("b", 0), ("c", 15)]), 2) == ["a"]
  expect viewport.show(roots([("a", 10), ("b", 0), ("c", 16)]), 2) == ["c"]

  // Only the last fold counts, so now it's c that has the bonus.
  expect viewport.show(roots([("a", 20), ("b", 0), ("c", 16)]), 2) == ["c"]
}

test "an earlier row that only equals the bonus doesn't take a shown row's place" {
  bonus = each(5, 0)
  var viewport = Viewport<Text>.new(bonus)
  expect viewport.show(roots([("a", 0), ("b", 0), ("c", 10)]), 2) == ["c"]
  expect viewport.show(roots([("a", 10 + bonus), ("b", 0), ("c", 10)]), 2) == ["c"]
  expect viewport.show(roots([("a", 11 + bonus), ("b", 0), ("c", 10)]), 2) == ["a"]
}

// Only the roots a and c score.
fn three_roots(a: Int, c: Int) -> List<Row<Text>> { roots([("a", a), ("b", 0), ("c", c)]) }

// The only row that can score is two levels down, after three roots that fill a short display.
fn search_tree(hit_score: Int) -> List<Row<Text>> {
  roots([("a", 0), ("b", 0), ("c", 0), ("src", 0)])
    + [Row { id: "lib", depth: 1 }, Row { id: "hit", depth: 2, score: hit_score }]
    + roots([("y", 0), ("z", 0)])
}

test "idle rows make way for the only hit, however large the bonus, and then it holds still" {
  (bonus, score) = each((5, 10), (1_000_000, 1), (Int.max_value(), 1))
  var viewport = Viewport<Text>.new(bonus)
  expect viewport.fold(search_tree(0), 5)
    == [:row(0, 0), :row(1, 0), :row(2, 0), :row(3, 0), :summary(4, 4, 0)]

  for hit_score in [score, score, 0] {
    expect viewport.fold(search_tree(hit_score), 5)
      == [:summary(0, 3, 0), :row(3, 0), :row(4, 1), :row(5, 2), :summary(6, 2, 0)]
  }
}

test "a row that no longer scores has no bonus" {
  var viewport = Viewport<Text>.new(bonus: 5)
  expect viewport.fold(three_roots(a: 10, c: 0), 2) == [:row(0, 0), :summary(1, 2, 0)]
  expect viewport.fold(three_roots(a: 0, c: 1), 2) == [:summary(0, 2, 0), :row(2, 0)]
}

test "a row that was only filler has the bonus as soon as it scores" {
  var viewport = Viewport<Text>.new(bonus: 5)
  expect viewport.fold(three_roots(a: 0, c: 0), 2) == [:row(0, 0), :summary(1, 2, 0)]
  expect viewport.fold(three_roots(a: 1, c: 6), 2) == [:row(0, 0), :summary(1, 2, 0)]
  expect viewport.fold(three_roots(a: 1, c: 7), 2) == [:summary(0, 2, 0), :row(2, 0)]
}

// Two chains of this length, where the last row of each has a score of its own.
fn two_chains(
  length: Int,
  first_score: Int,
  second_score: Int,
  ancestor_score: Int = 0,
) -> List<Row<Int>> {
  var rows = List.filled_by(2 * length, id => Row { id, depth: id % length, score: ancestor_score })
  rows[length - 1].score = first_score
  rows[2 * length - 1].score = second_score
  rows
}

test "ancestors that don't score add nothing to a row's bonus" {
  var viewport = Viewport<Int>.new(bonus: 5)
  for rival_score in [0, 15] {
    expect viewport.fold(two_chains(3, 10, rival_score), 4)
      == [:row(0, 0), :row(1, 1), :row(2, 2), :summary(3, 3, 0)]
  }

  expect viewport.fold(two_chains(3, 10, 16), 4)
    == [:summary(0, 3, 0), :row(3, 0), :row(4, 1), :row(5, 2)]
}

test "many shown rows outlast a tie together, but not a single point more" {
  (ancestor_score, bonuses) = each((0, 1), (1, 40))
  var viewport = Viewport<Int>.new(bonus: 5)
  second_chain = List.filled_by(40, depth => 40 + depth)
  tie = 100 + bonuses * 5
  expect viewport.show(two_chains(40, 0, 100, ancestor_score), 41) == second_chain
  expect viewport.show(two_chains(40, tie, 100, ancestor_score), 41) == second_chain
  expect viewport.show(two_chains(40, tie + 1, 100, ancestor_score), 41)
    == List.filled_by(40, depth => depth)
}

test "idle rows count in a tie, even against a shown row that scores" {
  (hit_score, shown) = each((5, "a b c"), (6, "src lib hit"))
  var viewport = Viewport<Text>.new(bonus: 5)
  folders = roots([("src", 0)]) + [Row { id: "lib", depth: 1 }]
  expect viewport.show(roots([("b", 1)]) + folders, 4) == ["b", "src", "lib"]

  // With the new rows between them, b and the two folders no longer fit together.
  rows = roots([("a", 0), ("b", 1), ("c", 0)])
    + folders
    + [Row { id: "hit", depth: 2, score: hit_score }]
  expect viewport.show(rows, 4).join(" ") == shown
}

// With the focus on main.c, its path and the three summaries around it would take five lines.
fn crowded_tree(first_score: Int) -> List<Row<Text>> {
  [
    Row { id: "build.log", depth: 0, score: first_score },
    Row { id: "src", depth: 0 },
    Row { id: "args.c", depth: 1 },
    Row { id: "help.c", depth: 1 },
    Row { id: "main.c", depth: 1 },
    Row { id: "docs", depth: 0 },
    Row { id: "tests", depth: 0 },
  ]
}

test "a crowded display doesn't spend a line on hiding one valuable row" {
  var viewport = Viewport<Text>.new(bonus: 5)
  expect viewport.fold(crowded_tree(1000), budget: 4, focus: 4) == [
    :row(index: 0, depth: 0),
    :row(index: 1, depth: 0),
    :crowded(index: 4, depth: 1, above: 2, below: 0),
    :summary(first: 5, count: 2, depth: 0),
  ]
}

test "a shown row keeps its place when the display becomes crowded" {
  var viewport = Viewport<Text>.new(bonus: 5), rows = crowded_tree(1)
  expect viewport.fold(rows, budget: 5, focus: 4)[0] == :row(0, 0)

  // Without tests, docs is a hidden run by itself, so it's a rival for the one spare line.
  rows.truncate(6)
  rows[5].score = 6
  expect viewport.fold(rows, budget: 3, focus: 4)[0] == :row(0, 0)
  rows[5].score = 7
  expect viewport.fold(rows, budget: 3, focus: 4)[0]
    == :crowded(index: 1, depth: 0, above: 1, below: 0)
}

test "a row that doesn't score has no bonus in a crowded display either" {
  var viewport = Viewport<Text>.new(bonus: 5)
  expect viewport.fold(crowded_tree(0), budget: 5, focus: 4)
    == [:row(0, 0), :row(1, 0), :summary(2, 2, 1), :row(4, 1), :summary(5, 2, 0)]
  expect viewport.fold(crowded_tree(0), budget: 3, focus: 4)
    == [:row(0, 0), :row(1, 0), :crowded(4, 1, above: 2, below: 2)]
  expect viewport.fold(crowded_tree(-1), budget: 3, focus: 4)
    == [:crowded(1, 0, above: 1, below: 0), :crowded(4, 1, above: 2, below: 0), :summary(5, 2, 0)]
}

test "the bonus follows a row that has moved" {
  var viewport = Viewport<Text>.new(bonus: 5)
  expect viewport.show(roots([("a", 10), ("b", 0), ("c", 9)]), 2) == ["a"]
  expect viewport.show(roots([("new", 12), ("c", 9), ("b", 0), ("a", 10)]), 2) == ["a"]
}

test "rows with the same id share the bonus, where they score" {
  var viewport = Viewport<Text>.new(bonus: 5)
  expect viewport.show(roots([("a", 1), ("b", 0), ("c", 0)]), 2) == ["a"]
  expect viewport.show(roots([("a", 1), ("a", 1), ("b", 5), ("c", 5)]), 3) == ["a", "a"]
  expect viewport.show(roots([("a", 1), ("a", 0), ("b", 4), ("c", 4)]), 3) == ["a", "c"]
}

test "scores and bonuses at the ends of Int's range are compared exactly" {
  most = Int.max_value()
  var viewport = Viewport<Text>.new(bonus: most)
  rows = roots([("a", most - 1), ("b", most), ("c", Int.min_value()), ("d", most), ("e", most)])
  for _ in 0..2 { expect viewport.show(rows, 3) == ["d", "e"] }
}

test "a negative bonus is refused, with a reason that names it" {
  bonus = each(-1, -5, Int.min_value())
  sim.allow_panics(1)
  expect tasks.isolated(() => Viewport<Text>.new(bonus).bonus) fails tasks.StopReport { .. }
  expect runtime.last_stop()?.message == "a viewport's bonus can't be negative: \{bonus}"
}

test "a bonus of 0 or more is taken as it's given" {
  bonus = each(0, 1, Int.max_value())
  expect Viewport<Text>.new(bonus).bonus == bonus
}

test "a line that counts rows that aren't there has no answer for its hits" {
  line = each(Line.row(3, 0), Line.summary(1, 3, 0), Line.closed(Int.min_value(), 0, 1, 1, 0))
  sim.allow_panics(1)
  expect tasks.isolated(() => hidden_hits(line, three_roots(1, 1))) fails tasks.StopReport { .. }
  expect runtime.last_stop()?.message == "the line wasn't folded from these rows"
}

test "an empty tree takes no lines" {
  var viewport = Viewport<Text>.new(bonus: 0)
  expect viewport.fold([], each(0, 1, 20)) == []
}

test "bad input is refused, and the bonus outlasts it" {
  var viewport = Viewport<Text>.new(bonus: 5)
  rows = roots([("a", 10), ("b", 0), ("c", 9)])
  expect viewport.show(rows, 2) == ["a"]

  expect viewport.fold(rows + [Row { id: "d", depth: 2 }], 9) fails :misplaced_row(3)
  expect viewport.fold(rows, 9, focus: 3) fails :no_such_focus(3)
  expect viewport.fold(rows, 9, focus: -1) fails :no_such_focus(-1)
  expect viewport.fold(rows, 0) fails :no_room(0)
  expect viewport.fold([], -1) fails :no_room(-1)

  expect viewport.show(roots([("a", 10), ("b", 0), ("c", 14)]), 2) == ["a"]
}

test "a refusal says what was wrong" {
  expect "{Refusal.misplaced_row(3)}"
    == "row 3 has a depth that doesn't follow from the rows above it"
  expect "{Refusal.no_such_focus(7)}" == "the focus is on row 7, which doesn't exist"
  expect "{Refusal.no_room(0)}" == "the outline can't be folded into 0 lines"
}
