import system { FakeStdout }

test "only the damaged record is lost" {
  var stdout = FakeStdout.new()
  with Console = edit stdout { main() }
  lines = stdout.out.utf8_lossy().lines().map(line => Text(line))
  expect lines.count(line => line.ends_with("...")) == 7
  expect lines.has("record 5: can't read 100 bytes at 500: bad sector at 520")
}
