import system { FakeStdout }

test "the demo finds the late foreleg" {
  var stdout = FakeStdout.new()
  code = with Console = edit stdout { main() }
  expect code == 0
  printed = stdout.out.utf8_lossy()
  expect printed.contains("right hind is 0.50 behind") and printed.contains("fore is 0.55 behind")
}

test "the demo shows the four counts, with a skip and without" {
  var stdout = FakeStdout.new()
  _ = with Console = edit stdout { main() }
  printed = stdout.out.utf8_lossy()
  expect printed.contains("samples in a stride        both   only left  only right     neither")
  expect printed.contains("hind legs                53,841          63         544       5,552")
  expect printed.contains("if right hind skips      43,109      10,795         427       5,669")
}

test "the demo times a hock by its hip" {
  var stdout = FakeStdout.new()
  _ = with Console = edit stdout { main() }
  printed = stdout.out.utf8_lossy()
  expect printed.contains("By itself, the right hock is 0.00 behind, in strides of 0.60 s.")
  expect printed.contains("By its hip, the right hock is 0.50 behind, in strides of 1.20 s.")
}
