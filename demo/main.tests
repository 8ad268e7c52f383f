import system { FakeLog, FakeStdout }

test "the box comes back from each trouble, and only the hang costs a reset" {
  var stdout = FakeStdout.new()
  code = with Console = edit stdout, Log = FakeLog.new() { main() }
  story = stdout.out.utf8_lossy()
  expect code == 0
  expect story.count("  online\n") == 4
  expect story.count("reset pin") == 1 and story.contains("8:23  pulling the reset pin")
}
