import system { FakeLog, FakeStdout }

test "the demo prints the file, and a reason for each fate" {
  var stdout = FakeStdout.new()
  code = with Console = edit stdout, Log = FakeLog.new() { main() }
  printed = stdout.out.utf8_lossy()
  expect code == 0
  expect printed.starts_with("1  *.log\n2  !/tests/expected.log\n3  /build/\n")
  expect printed.contains("build/lib/util.a is ignored by line 3, which excludes build\n")
  expect printed.contains("src/main.c is kept as no line matches it\n")
}
