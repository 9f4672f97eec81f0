import system { FakeLog, FakeStdout }

test "the last frame has the failure, the running steps and the focus" {
  var stdout = FakeStdout.new()
  code = with Console = edit stdout, Log = FakeLog.new() { main() }
  expect code == 0

  printed = stdout.out.utf8_lossy()
  lines = printed.lines()
  expect lines.size == 3 * (1 + height)
  expect lines.last_items(1 + height).join("\n") == """
    -- after 722 files
      build
        core  (510 inside, 1 failed)
        net
          part0
            file0.c
            file1.c
            file2.c
          … 200 more
          part4
            … 22 more
            file22.c  compiling
            file23.c  compiling
            file24.c  compiling
        … 791 more
        ui
          … 153 more
          part3
            … 7 more
    >       file7.c
          … 348 more
    """
}

test "the one running step is in every frame of a long build" {
  set_time_limit(120s)

  var rows = List<Row<Text>>(), labels = List<Text>(), viewport = Viewport<Text>.new(bonus: 5)
  flatten(build_at(0), 0, edit rows, edit labels)
  for edit row in rows { row.score = 0 }

  files = List.filled_by(rows.size, index => index).filter(index => rows[index].depth == 3)
  for running in files.first_items(600) {
    rows[running].score = 10
    expect viewport.fold(rows, height).any(line => line.shown_row() == running)
    rows[running].score = 0
  }
}
