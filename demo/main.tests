import system { FakeStdout }

test "the demo finds the late foreleg" {
  var stdout = FakeStdout.new()
  code = with Console = edit stdout { main() }
  expect code == 0
  printed = stdout.out.utf8_lossy()
  expect printed.contains("right hind is 0.50 behind") and printed.contains("fore is 0.55 behind")
}
