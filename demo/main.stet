// A build of 2,045 steps, watched in 20 lines. It closes the packages that have finished, and
// prints three of the frames.

import outline { Line, Row, Viewport, hidden_hits }

const height = 20
const packages: List<Text> = ["core", "net", "storage", "ui"]
const modules_per_package = 10
const files_per_module = 50

table Status | score: Int | note: Str {
  quiet      | 0          | ""
  compiling  | 10         | "  compiling"
  failed     | 100        | "  FAILED"
}

// The program's own tree.
data Step {
  path: Text,
  name: Text,
  status: Status = :quiet,
  is_closed: Bool = false,
  steps: List<Step> = [],
}

// Three workers go through the files, and one file is broken.
fn status_at(tick: Int, file_number: Int) -> Status {
  if file_number == 130 and tick > 130 { return :failed }
  if tick <= file_number < tick + 3 { :compiling } else { :quiet }
}

fn build_at(tick: Int) -> Step {
  var build = Step { path: "", name: "build" }
  for package_number, package_name in packages {
    has_finished = tick >= (package_number + 1) * modules_per_package * files_per_module
    var package_step = Step { path: package_name, name: package_name, is_closed: has_finished }
    for m in 0..modules_per_package {
      var module_step = Step { path: "{package_name}/part{m}", name: "part{m}" }
      for f in 0..files_per_module {
        number = (package_number * modules_per_package + m) * files_per_module + f
        module_step.steps.push(Step {
          path: "{module_step.path}/file{f}.c",
          name: "file{f}.c",
          status: status_at(tick, number),
        })
      }

      package_step.steps.push(module_step)
    }

    build.steps.push(package_step)
  }

  build
}

// Lists a step and then its descendants, with a label for each row.
fn flatten(step: Step, depth: Int, edit rows: List<Row<Text>>, edit labels: List<Text>) {
  rows.push(Row { id: step.path, depth, score: step.status.score, is_closed: step.is_closed })
  labels.push("{step.name}{step.status.note}")
  for inner in step.steps { flatten(inner, depth + 1, edit rows, edit labels) }
}

fn line_text(line: Line, rows: [Row<Text>], labels: [Text]) -> Text {
  match line {
    :row(index, _) => labels[index]
    :summary(_, count, _) => "… {count} more"
    :crowded(index, _, above, below) => "{labels[index]}  (↑{above} ↓{below})"
    :closed(index, _, inside, 0, 0) => {
      // In a package that has finished, only a failure has a score.
      "{labels[index]}  ({inside} inside, {hidden_hits(line, rows).count} failed)"
    }
    :closed(index, _, inside, above, below) =>
      "{labels[index]}  ({inside} inside, ↑{above} ↓{below})"
  }
}

fn print_frame(edit viewport: Viewport<Text>, tick: Int, focused_path: Str?) {
  var rows = List<Row<Text>>(), labels = List<Text>()
  flatten(build_at(tick), 0, edit rows, edit labels)
  focus = rows.find_where(row => row.id == focused_path)

  Console.print("-- after {tick} files")
  for line in viewport.fold(rows, height, focus) {
    marker = if focus is some(index) and line.shown_row() == index { "> " } else { "  " }
    Console.print("{marker}{"  ".repeat(line.depth())}{line_text(line, rows, labels)}")
  }
}

fn main() {
  var viewport = Viewport<Text>.new(bonus: 2)
  print_frame(edit viewport, 20, none)
  print_frame(edit viewport, 720, none)
  print_frame(edit viewport, 722, "ui/part3/file7.c")
}
