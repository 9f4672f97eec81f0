import system { FakeLog, FakeStdout }

test "the last frame has the failure, the running steps and the focus" {
  var stdout = FakeStdout.new()
  code = with Console = edit stdout, Log = FakeLog.new() { main() }
  expect code == 0

  printed = stdout.out.utf8_lossy()
  lines = printed.lines()
  expect lines.size == 3 * (1 + height)
  expect lines.last_items(1 + height).join("\n") == """
    -- after 722 files
      build
        core
          … 102 more
          part2
            … 30 more
            file30.c  FAILED
          … 376 more
        net
          … 204 more
          part4
            … 22 more
            file22.c  compiling
            file23.c  compiling
        … 792 more
        ui
          … 153 more
          part3
            … 7 more
    >       file7.c
          … 348 more
    """
}
