#!/bin/sh
# For each kind of type that an id can have, releases a tool that relies on the package's claims,
# a web page, and a library with a tool that adds it. Run it from the package's folder after a change
# to outline.stet or its parts. It takes about 35 minutes, or name some kinds to try just those.
#
# A new kind of id belongs in the list below. To have the gate try it too, as it should if the kind
# has ever stopped a release, add a line to test/ids_with_one_value.sh or test/ids_with_many_values.sh.
set -eu
. test/helpers/projects.sh
. test/helpers/sample_modules.sh

wanted=" $* "

# Takes the kind's name, its type, one of its values, and any declaration that it needs.
try_kind() {
  case $wanted in "  " | *" $1 "*) ;; *) return ;; esac
  release_tool "$1" <<END
must only panic explicitly
must terminate

import scope/outline { Line, Row, Viewport, hidden_hits }

${4-}
type Id = $2

spec fn shows(lines: [Line], row: Int) -> Bool {
  any line in lines { line.shown_row() == row }
}

spec fn is_inside(rows: [Row<Id>], row: Int, above: Int) -> Bool {
  0 <= above < row < rows.size
    and every index in above + 1..row + 1 { rows[index].depth > rows[above].depth }
}

fn screen(edit viewport: Viewport<Id>, rows: [Row<Id>], budget: Int, focus: Int?) -> List<Line> {
  claim if succeeds { result.size <= budget }
  claim if succeeds and focus is some(index) and rows[index].depth < budget { shows(result, index) }
  claim if succeeds {
    result.sum(line => line.hidden_count() + if line.shown_row() is none { 0 } else { 1 })
      == rows.size
  }

  claim if succeeds {
    every line in result {
      if line.shown_row() is some(row) {
        row < rows.size and every above in 0..row {
          if is_inside(rows, row, above) {
            shows(result, above) and (focus is not none or not rows[above].is_closed)
          }
        }
      }
    }
  }

  viewport.fold(rows, budget, focus)
}

fn print_scores(rows: [Row<Id>], budget: Int) {
  var viewport = Viewport<Id>.new(bonus: 5)
  lines = screen(edit viewport, rows, budget, none) catch _ { return }
  for line in lines {
    if hidden_hits(line, rows).best is some(index) { Console.print("hides {rows[index].score}") }
  }
}

fn main() {
  id: Id = $3
  rows: List<Row<Id>> = [Row { id, depth: 0, is_closed: true }, Row { id, depth: 1, score: 7 }]
  print_scores(rows, 3)
}
END
  expect_output 'hides 7'

  module=$(one_root "$2" "$3" "${4-}")
  release_page "$1_page" '["1"]' <<END
$module

view Page() { <p>{line_count()}</p> }
END

  release_library_and_user "$1_library" <<END
pub module

$module
END
  expect_output 1
  echo "$1: released"
}

try_kind text Text '"a"'
try_kind int Int 1
try_kind byte u8 1
try_kind unsigned u32 1
try_kind wide i128 1
try_kind bool Bool true
try_kind char Char "'a'"
try_kind duration Duration 1s
try_kind decimal 'Decimal(2)' 1.50
try_kind ranged 'Int where 0 <= it <= 999' 1
try_kind checked_text 'Text where it.size > 0' '"a"'
try_kind distinct 'distinct Int' 'Id(1)'
try_kind optional 'Int?' none
try_kind tuple '(Text, Int)' '("a", 1)'
try_kind array '[u8; 16]' '[0; 16]'
try_kind bytes 'List<u8>' '[1]'
try_kind numbers 'List<Int>' '[1]'
try_kind texts 'List<Text>' '["a"]'
try_kind box 'Box<Int>' 'Box.of(1)'
try_kind frozen 'Frozen<Text>' 'Frozen.of("a")'
try_kind record Place 'Place { path: "a", line: 1 }' 'data Place { path: Text, line: Int }'
try_kind checked_record Span 'Span { a: 1, b: 2 }' 'data Span { a: Int, b: Int } where a <= b'
try_kind recursive_record Node 'Node { under: [] }' 'data Node { under: List<Node> }'
try_kind plain_variant Side :left 'type Side = left | right'
try_kind variant Node :root 'type Node = root | file(Text) | hit(Text, Int)'
try_kind recursive_variant Node :root 'type Node = root | under(Text, Node)'

# The prover treats types that have only one value in ways of their own.
try_kind unit '()' '()'
try_kind empty_record Blank 'Blank {}' 'data Blank {}'
try_kind empty_array '[u8; 0]' '[]'
try_kind one_case Only :only 'type Only = | only'
try_kind one_number 'Int where it == 5' 5
try_kind boxed_unit 'Box<()>' 'Box.of(())'
try_kind frozen_unit 'Frozen<()>' 'Frozen.of(())'
try_kind twice_boxed_unit 'Box<Frozen<()>>' 'Box.of(Frozen.of(()))'
try_kind boxed_unit_in_tuple '((), Box<()>)' '((), Box.of(()))'
try_kind boxed_unit_in_optional 'Box<()>?' none
try_kind boxed_unit_in_case Node ':blank(Box.of(()))' 'type Node = | blank(Box<()>)'

# So it does a variant whose only case holds values, wherever that is in the id.
file='type Node = | file(Text)'
try_kind case_of_text Node ':file("a")' "$file"
try_kind case_of_number Node ':step(1)' 'type Node = | step(Int)'
try_kind case_of_two Node ':hit("a", 1)' 'type Node = | hit(path: Text, line: Int)'
try_kind case_of_unit Node ':blank(())' 'type Node = | blank(())'
try_kind case_of_itself Node ':over([])' 'type Node = | over(List<Node>)'
try_kind case_in_tuple '(Node, Int)' '(:file("a"), 1)' "$file"
try_kind case_in_record Named 'Named { node: :file("a") }' "$file
data Named { node: Node }"
try_kind case_in_list 'List<Node>' '[:file("a")]' "$file"
try_kind case_in_optional 'Node?' none "$file"
try_kind case_in_box 'Box<Node>' 'Box.of(Node.file("a"))' "$file"
