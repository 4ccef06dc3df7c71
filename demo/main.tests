import system { FakeLog, FakeStdout }

test "the demo's first errors move, and in the end all are mended" {
  var stdout = FakeStdout.new()
  code = with Console = edit stdout, Log = FakeLog.new() { main() }
  output = stdout.out.utf8_lossy()
  expect code == 0
  expect output.contains("#2 /orders/1/lines/0/price must be at least 0 (price)\n")
  expect output.contains("#2 /orders/2/lines/0/price must be at least 0 (price)\n")
  expect output.contains("Add a note: 0 evaluations\n")
  expect output.ends_with("The document has 0 errors\n")
}
