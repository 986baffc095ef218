import system { FakeLog, FakeStdout }

test "three swipes and four notches end on the sixth slide" {
  var stdout = FakeStdout.new()
  code = with Console = edit stdout, Log = FakeLog.new() { main() }
  expect code == 0
  printed = stdout.out.utf8_lossy()
  expect printed.lines().filter_map(line => line.cut_text("slide ").1)
    == ["2", "3", "2", "3", "5", "6"]
}
