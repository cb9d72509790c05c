import system { FakeLog, FakeStdout }

test "the demo prints a dictionary and its families" {
  var stdout = FakeStdout.new()
  code = with Console = edit stdout, Log = FakeLog.new() { main() }
  lines = stdout.out.utf8_lossy().lines().map(line => line.words().list().join(" "))
  expect code == 0
  expect lines.has("tear mirwi 'eye-water' compound of eye and water")
  expect lines.has("language seta 'tongue' shared with tongue")
  expect lines.has("food pe 'food' root (common)")
  expect lines.has("seta: tongue, language, interpreter")
}
